// Turns the price list and the recipes into items that can be costed.
import graph
import ./costing { Item, Part }
import ./fraction { Fraction, Ratio }
import ./quantity { Measure, Quantity }
import ./sheet { Name, Place, Sheet }

// `entries` finds an item by the key of its name. `outermost` has the recipes that no other uses.
pub type Kitchen {
  pub readonly items: List<Item>,
  pub readonly entries: Map<Text, Entry>,
  pub readonly outermost: List<Name> = [],
}
  // Each name has an item of its own.
  claim every _, entry in @entries { entry.at < @items.size }
  claim every key, entry in @entries {
    every other_key, other in @entries { key == other_key or entry.at != other.at }
  }

pub data Entry { at: Size, measure: Measure }

pub data Price { name: Name, place: Place, price: Fraction, pack: Quantity }
pub data Recipe { name: Name, place: Place, makes: Quantity? = none, lines: List<Line> = [] }
pub data Line { ingredient: Name, place: Place, quantity: Quantity }

pub fn read_prices(prices: Sheet) -> Map<Text, Price> {
  claim if succeeds {
    every key, price in result { price.name.key == key }
  }

  var found = Map<Text, Price>()
  prices.each_row(["ingredient", "pack", "price"], row => {
    name = row.name("ingredient")
    if found.has(name.key) { fail row.mistake("{name.text} already has a price") }
    found[name.key] = Price {
      name,
      place: row.place(),
      price: row.number("price"),
      pack: quantity.read_size(row, "pack"),
    }
  })

  found
}

// Whether no two lines are for the same amount of the same ingredient.
spec fn are_all_different(lines: [Line]) -> Bool {
  every i, line in lines {
    every j in 0..i {
      lines[j].ingredient.key != line.ingredient.key or lines[j].quantity != line.quantity
    }
  }
}

pub fn read_recipes(recipes: Sheet) -> Map<Text, Recipe> {
  claim if succeeds {
    every _, recipe in result { are_all_different(recipe.lines) }
  }

  // `first_lines` says where each recipe first had each amount of an ingredient.
  var found = Map<Text, Recipe>(), first_lines = Map<(Text, Text, Quantity), Int>()
  recipes.each_row(["recipe", "makes", "ingredient", "amount"], row => {
    invariant every _, recipe in found { are_all_different(recipe.lines) }
    invariant every key, recipe in found {
      every line in recipe.lines { first_lines.has((key, line.ingredient.key, line.quantity)) }
    }

    name = row.name("recipe")
    line = Line {
      ingredient: row.name("ingredient"),
      place: row.place(),
      quantity: quantity.read_amount(row, "amount"),
    }

    helping = (name.key, line.ingredient.key, line.quantity)
    if first_lines.get(helping) is some(earlier) {
      fail row.mistake(
        "{name.text} already has this amount of {line.ingredient.text}, on line {earlier}"
      )
    }

    first_lines[helping] = row.line
    edit recipe = found.get_or_insert(name.key, Recipe { name, place: row.place() })
    if not row.cell("makes").is_empty() {
      makes = quantity.read_size(row, "makes")
      if recipe.makes is some(earlier) and earlier != makes {
        fail row.mistake("an earlier line says that {name.text} makes a different amount")
      }

      recipe.makes = makes
    }

    recipe.lines.push(line)
  })

  found
}

// Returns the recipes' keys, each after those of the recipes that it uses.
fn cooking_order(recipes: Map<Text, Recipe>) -> List<Text> {
  var edges = List<(Text, Text)>()
  for key, recipe in recipes {
    for line in recipe.lines {
      if recipes.has(line.ingredient.key) { edges.push((key, line.ingredient.key)) }
    }
  }

  match graph.dependency_order(recipes.keys(), edges) {
    :sorted(keys) => keys
    :cycle(keys) => {
      first = recipes[keys[0]]
      chain = keys.map(key => recipes[key].name.text).join(" > ")
      fail first.place.mistake("a recipe contains itself: {chain} > {first.name.text}")
    }
  }
}

fn outermost_of(recipes: Map<Text, Recipe>) -> List<Name> {
  var used = Set<Text>()
  for _, recipe in recipes {
    for line in recipe.lines { _ = used.add(line.ingredient.key) }
  }

  recipes.filter_map((key, recipe) => if used.has(key) { none } else { recipe.name })
}

// Whether a name leads to this item, and is counted in this measure.
pub spec fn Kitchen.knows(self, key: Str, at: Int, measure: Measure) -> Bool {
  @entries.get(key) is some(entry) and entry.at == at and entry.measure == measure
}

pub spec fn Kitchen.has_price(self, key: Str, price: Price) -> Bool {
  @entries.get(key) is some(entry)
    and entry.measure == price.pack.measure
    and @items.get(entry.at) is some(:bought(paid, pack))
    and paid == price.price
    and pack == price.pack.amount
}

// Whether a name leads to this recipe, with each line's own ingredient and amount.
pub spec fn Kitchen.has_recipe(self, key: Str, recipe: Recipe) -> Bool {
  entry = @entries.get(key) else return false
  some(:made(parts, batch)) = @items.get(entry.at) else return false
  yields = match recipe.makes {
    some(makes) => batch == makes.amount and entry.measure == makes.measure
    none => batch.ratio() == Ratio { top: 1, bottom: 1 } and entry.measure is :count
  }

  yields and parts.size == recipe.lines.size and every at, line in recipe.lines {
    @knows(line.ingredient.key, parts[at].item, line.quantity.measure)
      and parts[at].amount == line.quantity.amount
  }
}

// Whether every name leads to its own price or its own recipe.
pub spec fn Kitchen.follows(self, prices: Map<Text, Price>, recipes: Map<Text, Recipe>) -> Bool {
  every key, _ in @entries {
    if prices.get(key) is some(price) {
      @has_price(key, price)
    } else {
      recipes.get(key) is some(recipe) and @has_recipe(key, recipe)
    }
  }
}

fn with_prices(prices: Map<Text, Price>) -> Kitchen {
  claim every key, price in prices { result.has_price(key, price) }
  claim every key, _ in result.entries { prices.has(key) }

  var kitchen = Kitchen { items: [], entries: Map() }
  for key, price in prices {
    kitchen.add(key, :bought(price.price, price.pack.amount), price.pack.measure)
  }

  kitchen
}

fn Kitchen.add_recipe(edit self, key: Str, recipe: Recipe) {
  claim if succeeds { not (old @entries).has(key) and @has_recipe(key, recipe) }
  claim if succeeds {
    @items.size == old @items.size + 1 and @items[..old @items.size] == old @items
  }

  claim if succeeds {
    every other: Text {
      other == key or @entries.get(other) == (old @entries).get(other)
    }
  }

  if @entries.has(key) {
    fail recipe.place.mistake("{recipe.name.text} has both a recipe and a price")
  }

  makes = recipe.makes else quantity.one_piece()
  var parts = List<Part>()
  for line in recipe.lines { parts.push(@part_for(line)) }
  @add(key, :made(parts, makes.amount), makes.measure)
}

pub fn load(prices: Sheet, recipes: Sheet) -> Kitchen {
  claim if succeeds {
    read_prices(prices) returns price_list
      and read_recipes(recipes) returns book
      and result.follows(price_list, book)
  }

  price_list = read_prices(prices)
  var kitchen = with_prices(price_list)
  book = read_recipes(recipes)
  for key in cooking_order(book) {
    invariant every bought, _ in price_list { kitchen.entries.has(bought) }
    invariant kitchen.follows(price_list, book)

    kitchen.add_recipe(key, book[key])
  }

  kitchen.outermost = outermost_of(book)
  kitchen
}

// Whether each new price has taken the place of an old one, and all else is as it was.
pub spec fn Kitchen.is_repriced(self, before: Kitchen, changes: Map<Text, Price>) -> Bool {
  identical(@entries, before.entries)
    and @items.size == before.items.size
    and (every key, new in changes {
      @has_price(key, new) and before.items[@entries[key].at] is :bought(_, _)
    })
    and every at, item in before.items {
      @items[at] == item or any key, _ in changes { @entries[key].at == at }
    }
}

// Returns the same kitchen at new prices. An ingredient that they leave out keeps its price.
pub fn Kitchen.repriced(self, new_prices: Sheet) -> Kitchen {
  claim if succeeds {
    read_prices(new_prices) returns changes and result.is_repriced(self, changes)
  }

  changes = read_prices(new_prices)
  if changes.is_empty() {
    fail sheet.Mistake { message: "{new_prices.file}: it lists no prices" }
  }

  var items = @items
  for key, new in changes {
    invariant every done, price in changes {
      _rest.has(done)
        or (@entries.get(done) is some(entry)
          and entry.measure == price.pack.measure
          and @items[entry.at] is :bought(_, _)
          and items[entry.at] is :bought(paid, pack)
          and paid == price.price
          and pack == price.pack.amount)
    }

    invariant every at, item in @items {
      items[at] == item
        or any done, _ in changes { @entries.get(done) is some(entry) and entry.at == at }
    }

    if not (@entries.get(key) is some(entry) and @items[entry.at] is :bought(_, _)) {
      fail new.place.mistake("{new.name.text} has no old price to replace")
    }

    items[@find(new.name, new.pack.measure, new.place)] = :bought(new.price, new.pack.amount)
  }

  Kitchen { items, entries: @entries, outermost: @outermost }
}

fn Kitchen.add(edit self, key: Str, take item: Item, measure: Measure) {
  @entries[key] = Entry { at: @items.size, measure }
  @items.push(item)
}

fn Kitchen.part_for(self, line: Line) -> Part {
  at = @find(line.ingredient, line.quantity.measure, line.place)
  Part { item: at, amount: line.quantity.amount }
}

// Returns the position of the item that the line at `place` uses.
pub fn Kitchen.find(self, name: Name, measure: Measure, place: Place) -> Size {
  claim if succeeds { @knows(name.key, result, measure) }

  entry = @entries.get(name.key) else fail place.mistake("{name.text} has no price and no recipe")
  if entry.measure != measure {
    source = if @items[entry.at] is :bought(_, _) { "bought" } else { "made" }
    fail place.mistake(
      "{name.text} is {source} {entry.measure.phrase}, but used here {measure.phrase}"
    )
  }

  entry.at
}
