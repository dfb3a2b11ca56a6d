const price_list = """
  ingredient,pack,price
  Lamb,5 kg,42.50
  Yogurt,1 kg,2.10
  Garlic,250 g,1.15
  Oil,5 l,14.00
  Pita,24,3.60
  """

fn kitchen_of(recipes: Str, prices: Str = price_list) -> Kitchen {
  load(
    Sheet { file: "prices.csv", text: prices },
    Sheet { file: "recipes.csv", text: "recipe,makes,ingredient,amount\n{recipes}" },
  )
}

// Returns the cost of a wrap, in pennies.
fn Kitchen.wrap_cost(self) -> Text {
  costing.costs_in_coins(@items, fraction.of(1, 100))[@entries["wrap"].at].decimal()
}

fn outcome(recipes: Str, prices: Str = price_list) -> Text {
  kitchen_of(recipes, prices).wrap_cost() catch e { e.message }
}

test "recipes nest, in any order" {
  // The paste is 0.6 a gram, and the sauce (189 + 36) / 900 = 0.25. So 153 + 15 + 7.5 = 175.5.
  recipes = """
    Wrap,,lamb,180 g
    Garlic sauce,900 g,yogurt,0.9 kg
    Garlic paste,100 g,garlic,100 g
    Wrap,,pita,1
    Garlic paste,,oil,5 cl
    garlic sauce,0.9 kg,Garlic Paste,60 g
    Wrap,,garlic sauce,30 g
    """
  expect outcome(recipes) == "176"
}

test "a recipe for several plates is shared among them" {
  expect outcome("Wrap,3,lamb,500 g") == "142"
}

test "an ingredient that's listed twice is counted twice" {
  expect outcome("Wrap,,pita,1\nWrap,,pita,1/2") == "23"
}

test "mistakes in the recipes are pointed out" {
  expect outcome("Wrap,,beef,1 g") == "recipes.csv, line 2: beef has no price and no recipe"
  expect outcome("Wrap,,oil,1 g")
    == "recipes.csv, line 2: oil is bought by volume, but used here by weight"
  expect outcome("Dip,,oil,1 l\nWrap,,dip,5 ml")
    == "recipes.csv, line 3: dip is made by the piece, but used here by volume"
  expect outcome("Pita,,oil,1 ml") == "recipes.csv, line 2: Pita has both a recipe and a price"
  expect outcome("Wrap,0,pita,1")
    == `recipes.csv, line 2: makes should be more than 0, but it's "0"`
  expect outcome("Wrap,1,pita,1\nWrap,2,pita,1")
    == "recipes.csv, line 3: an earlier line says that Wrap makes a different amount"
}

test "a recipe can't contain itself" {
  expect outcome("Wrap,,wrap,1") == "recipes.csv, line 2: a recipe contains itself: Wrap > Wrap"
  expect outcome("Wrap,,a,1\nA,,b,1\nB,,c,1\nC,,a,1")
    == "recipes.csv, line 3: a recipe contains itself: A > B > C > A"
}

test "mistakes in the prices are pointed out" {
  expect outcome("", "{price_list}\nlamb,1 kg,9") == "prices.csv, line 7: lamb already has a price"
  expect outcome("", "{price_list}\nSalt,0 g,9")
    == `prices.csv, line 7: pack should be more than 0, but it's "0 g"`
  expect outcome("", "{price_list}\nSalt,1 g,")
    == `prices.csv, line 7: price should be a number such as 4.50, but it's ""`
}

fn repriced_outcome(new_prices: Str) -> Text {
  stock = kitchen_of("Wrap,,pita,1\nWrap,,dip,100 g\nDip,1 kg,yogurt,1 kg")
  changes = Sheet { file: "new.csv", text: "ingredient,pack,price\n{new_prices}" }
  stock.repriced(changes).wrap_cost() catch e { e.message }
}

test "a new price reaches a dish through its sauce, and other prices stay" {
  expect repriced_outcome("Oil,5 l,28.00") == "36"
  expect repriced_outcome("yogurt,500 g,2.00") == "55"
}

test "a new price has to replace an old one of the same kind" {
  expect repriced_outcome("") == "new.csv: it lists no prices"
  expect repriced_outcome("Yoghurt,1 kg,3")
    == "new.csv, line 2: Yoghurt has no old price to replace"
  expect repriced_outcome("Dip,1 kg,3") == "new.csv, line 2: Dip has no old price to replace"
  expect repriced_outcome("Yogurt,1 l,3")
    == "new.csv, line 2: Yogurt is bought by weight, but used here by volume"
}
