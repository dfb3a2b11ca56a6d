// Turns the price list and the recipes into items that can be costed.
import graph
import ./costing { Item, Part }
import ./fraction { Fraction }
import ./quantity { Measure, Quantity }
import ./sheet { Name, Place, Sheet }

// `entries` finds an item by the key of its name.
pub type Kitchen { pub readonly items: List<Item>, entries: Map<Text, Entry> }

pub data Entry { at: Size, measure: Measure }

data Price { name: Name, place: Place, price: Fraction, pack: Quantity }
data Recipe { name: Name, place: Place, makes: Quantity? = none, lines: List<Line> = [] }
data Line { ingredient: Name, place: Place, quantity: Quantity }

fn read_prices(prices: Sheet) -> Map<Text, Price> {
  var found = Map<Text, Price>()
  prices.each_row(["ingredient", "pack", "price"], row => {
    name = row.name("ingredient")
    if found.has(name.key) { fail row.mistake("{name.text} already has a price") }
    found[name.key] = Price {
      name,
      place: row.place(),
      price: row.number("price"),
      pack: quantity.read_size(row, "pack"),
    }
  })

  found
}

fn read_recipes(recipes: Sheet) -> Map<Text, Recipe> {
  var found = Map<Text, Recipe>()
  recipes.each_row(["recipe", "makes", "ingredient", "amount"], row => {
    name = row.name("recipe")
    edit recipe = found.get_or_insert(name.key, Recipe { name, place: row.place() })
    if not row.cell("makes").is_empty() {
      makes = quantity.read_size(row, "makes")
      if recipe.makes is some(earlier) and earlier != makes {
        fail row.mistake("an earlier line says that {name.text} makes a different amount")
      }

      recipe.makes = makes
    }

    recipe.lines.push(Line {
      ingredient: row.name("ingredient"),
      place: row.place(),
      quantity: quantity.read_amount(row, "amount"),
    })
  })

  found
}

// Returns the recipes' keys, each after those of the recipes that it uses.
fn cooking_order(recipes: Map<Text, Recipe>) -> List<Text> {
  var edges = List<(Text, Text)>()
  for key, recipe in recipes {
    for line in recipe.lines {
      if recipes.has(line.ingredient.key) { edges.push((key, line.ingredient.key)) }
    }
  }

  match graph.dependency_order(recipes.keys(), edges) {
    :sorted(keys) => keys
    :cycle(keys) => {
      first = recipes[keys[0]]
      chain = keys.map(key => recipes[key].name.text).join(" > ")
      fail first.place.mistake("a recipe contains itself: {chain} > {first.name.text}")
    }
  }
}

pub fn load(prices: Sheet, recipes: Sheet) -> Kitchen {
  var kitchen = Kitchen { items: [], entries: Map() }
  for key, price in read_prices(prices) {
    kitchen.add(key, :bought(price.price, price.pack.amount), price.pack.measure)
  }

  by_key = read_recipes(recipes)
  for key in cooking_order(by_key) {
    recipe = by_key[key]
    if kitchen.entries.has(key) {
      fail recipe.place.mistake("{recipe.name.text} has both a recipe and a price")
    }

    makes = recipe.makes else quantity.one_piece()
    parts = recipe.lines.map(line => kitchen.part_for(line))
    kitchen.add(key, :made(parts, makes.amount), makes.measure)
  }

  kitchen
}

// Returns the same kitchen at new prices. An ingredient that they leave out keeps its price.
pub fn Kitchen.repriced(self, new_prices: Sheet) -> Kitchen {
  var items = @items
  for key, new in read_prices(new_prices) {
    if not (@entries.get(key) is some(entry) and items[entry.at] is :bought(_, _)) {
      fail new.place.mistake("{new.name.text} has no old price to replace")
    }

    items[@find(new.name, new.pack.measure, new.place)] = :bought(new.price, new.pack.amount)
  }

  Kitchen { items, entries: @entries }
}

fn Kitchen.add(edit self, key: Str, take item: Item, measure: Measure) {
  @entries[key] = Entry { at: @items.size, measure }
  @items.push(item)
}

fn Kitchen.part_for(self, line: Line) -> Part {
  at = @find(line.ingredient, line.quantity.measure, line.place)
  Part { item: at, amount: line.quantity.amount }
}

// Returns the position of the item that the line at `place` uses.
pub fn Kitchen.find(self, name: Name, measure: Measure, place: Place) -> Size {
  entry = @entries.get(name.key) else fail place.mistake("{name.text} has no price and no recipe")
  if entry.measure != measure {
    source = if @items[entry.at] is :bought(_, _) { "bought" } else { "made" }
    fail place.mistake(
      "{name.text} is {source} {entry.measure.phrase}, but used here {measure.phrase}"
    )
  }

  entry.at
}
