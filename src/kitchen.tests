const price_list = """
  ingredient,pack,price
  Lamb,5 kg,42.50
  Yogurt,1 kg,2.10
  Garlic,250 g,1.15
  Oil,5 l,14.00
  Pita,24,3.60
  """

fn kitchen_of(recipes: Str, prices: Str = price_list) -> Kitchen {
  load(
    Sheet { file: "prices.csv", text: prices },
    Sheet { file: "recipes.csv", text: "recipe,makes,ingredient,amount\n{recipes}" },
  )
}

// Returns the cost of a wrap, in pennies.
fn Kitchen.wrap_cost(self) -> Text {
  costing.costs_in_coins(@items, fraction.of(1, 100))[@entries["wrap"].at].decimal()
}

fn outcome(recipes: Str, prices: Str = price_list) -> Text {
  kitchen_of(recipes, prices).wrap_cost() catch e { e.message }
}

test "recipes nest, in any order" {
  // The paste is 0.6 a gram, and the sauce (189 + 36) / 900 = 0.25. So 153 + 15 + 7.5 = 175.5.
  recipes = """
    Wrap,,lamb,180 g
    Garlic sauce,900 g,yogurt,0.9 kg
    Garlic paste,100 g,garlic,100 g
    Wrap,,pita,1
    Garlic paste,,oil,5 cl
    garlic sauce,0.9 kg,Garlic Paste,60 g
    Wrap,,garlic sauce,30 g
    """
  expect outcome(recipes) == "176"
}

test "a recipe for several plates is shared among them" {
  expect outcome("Wrap,3,lamb,500 g") == "142"
}

test "an ingredient that's listed twice, in different amounts, is counted twice" {
  expect outcome("Wrap,,pita,1\nWrap,,pita,1/2") == "23"
}

// Each row is one amount, in several spellings.
const amounts: List<List<Text>> = [
  ["200 g", "0.2 kg", "1/5KG"],
  ["200 ml", "20 cl", ".20 l"],
  ["200", "200 each", "400/2"],
  ["1 lb", "16 oz", "453.59237 g"],
  ["0 g", "0.0 kg", "0/3 oz"],
]

type Pick = Int where 0 <= it <= 29

test "a line is refused exactly when it repeats an earlier one, however it's typed" (
  picks: List<(Pick, Pick, Pick, Bool)>,
) {
  var rows: List<Text> = ["recipe,makes,ingredient,amount"], meanings = List<(Int, Int, Int)>()
  var first_repeat: (Int, Int)? = none
  for at, (recipe, ingredient, amount, says_makes) in picks {
    cells: List<Text> = [
      ["Wrap", "Dürüm", " wrap", "DÜRÜM"][recipe % 4],
      if says_makes { "2" } else { "" },
      ["Lamb", "Kısır", "lamb ", "KISIR"][ingredient % 4],
      amounts[amount % 5][amount % 3],
    ]

    rows.push(cells.join(","))
    meaning = (recipe % 2, ingredient % 2, amount % 5)
    if first_repeat is none and meanings.find(meaning) is some(earlier) {
      first_repeat = (earlier + 2, at + 2)
    }

    meanings.push(meaning)
  }

  book = read_recipes(Sheet { file: "recipes.csv", text: rows.join("\n") }) catch e {
    (earlier, later) = first_repeat else panic("only a repeated line is refused")
    expect e.message.starts_with("recipes.csv, line {later}: ")
    expect e.message.ends_with(" on line {earlier}")
    return
  }

  expect first_repeat is none
  expect book.values().sum(recipe => recipe.lines.size) == picks.size
}

test "mistakes in the recipes are pointed out" {
  expect outcome("Wrap,,beef,1 g") == "recipes.csv, line 2: beef has no price and no recipe"
  expect outcome("Wrap,,oil,1 g")
    == "recipes.csv, line 2: oil is bought by volume, but used here by weight"
  expect outcome("Dip,,oil,1 l\nWrap,,dip,5 ml")
    == "recipes.csv, line 3: dip is made by the piece, but used here by volume"
  expect outcome("Pita,,oil,1 ml") == "recipes.csv, line 2: Pita has both a recipe and a price"
  expect outcome("Wrap,0,pita,1")
    == `recipes.csv, line 2: makes should be more than 0, but it's "0"`
  expect outcome("Wrap,1,pita,1\nWrap,2,pita,1")
    == "recipes.csv, line 3: Wrap already has this amount of pita, on line 2"
  expect outcome("Wrap,1,pita,1\nWrap,2,pita,2")
    == "recipes.csv, line 3: an earlier line says that Wrap makes a different amount"
}

test "a recipe can't contain itself" {
  expect outcome("Wrap,,wrap,1") == "recipes.csv, line 2: a recipe contains itself: Wrap > Wrap"
  expect outcome("Wrap,,a,1\nA,,b,1\nB,,c,1\nC,,a,1")
    == "recipes.csv, line 3: a recipe contains itself: A > B > C > A"
}

test "mistakes in the prices are pointed out" {
  expect outcome("", "{price_list}\nlamb,1 kg,9") == "prices.csv, line 7: lamb already has a price"
  expect outcome("", "{price_list}\nSalt,0 g,9")
    == `prices.csv, line 7: pack should be more than 0, but it's "0 g"`
  expect outcome("", "{price_list}\nSalt,1 g,")
    == `prices.csv, line 7: price should be a number such as 4.50, but it's ""`
}

fn repriced_outcome(new_prices: Str) -> Text {
  stock = kitchen_of("Wrap,,pita,1\nWrap,,dip,100 g\nDip,1 kg,yogurt,1 kg")
  changes = Sheet { file: "new.csv", text: "ingredient,pack,price\n{new_prices}" }
  stock.repriced(changes).wrap_cost() catch e { e.message }
}

test "a new price reaches a dish through its sauce, and other prices stay" {
  expect repriced_outcome("Oil,5 l,28.00") == "36"
  expect repriced_outcome("yogurt,500 g,2.00") == "55"
}

test "a new price has to replace an old one of the same kind" {
  expect repriced_outcome("") == "new.csv: it lists no prices"
  expect repriced_outcome("Yoghurt,1 kg,3")
    == "new.csv, line 2: Yoghurt has no old price to replace"
  expect repriced_outcome("Dip,1 kg,3") == "new.csv, line 2: Dip has no old price to replace"
  expect repriced_outcome("Yogurt,1 l,3")
    == "new.csv, line 2: Yogurt is bought by weight, but used here by volume"
}
