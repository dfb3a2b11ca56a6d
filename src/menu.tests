fn costs_of(dishes: Str, currency: Currency = Currency {}) -> Text {
  {
    stock = kitchen.load(
      Sheet {
        file: "prices.csv",
        text: "ingredient,pack,price\nLamb,1 kg,8.45\nCola,24,9\nKısır,1,0.80\nGold,1,{"9".repeat(30)}",
      },
      Sheet {
        file: "recipes.csv",
        text: "recipe,makes,ingredient,amount\nShish,,lamb,100 g\nDouble,,shish,2",
      },
    )
    menu =
      load(Sheet { file: "menu.csv", text: "dish,price,grill_seconds\n{dishes}" }, stock, currency)
    "{menu.plate_costs(stock, currency)}"
  } catch e {
    e.message
  }
}

test "a dish within a dish goes in at its exact cost" {
  expect costs_of("Shish,5,60\nDouble,9,120") == "[85, 169]"
}

test "something that's bought ready to sell needs no recipe" {
  expect costs_of("Cola,1.50,0") == "[38]"
}

test "a Turkish name is the same in capitals" { expect costs_of("KISIR,4,0") == "[80]" }

test "mistakes in the menu are pointed out" {
  expect costs_of("Adana,5,60") == "menu.csv, line 2: Adana has no price and no recipe"
  expect costs_of("Lamb,5,60")
    == "menu.csv, line 2: Lamb is bought by weight, but used here by the piece"
  expect costs_of("Cola,1,0\ncola,2,0") == "menu.csv, line 3: cola is already on the menu"
  expect costs_of("Cola,1.99,0", Currency { coin: 0.05 })
    == `menu.csv, line 2: price should be a multiple of the smallest coin, 0.05, but it's "1.99"`
  expect costs_of("Cola,{"9".repeat(20)},0")
    .starts_with("menu.csv, line 2: price should be smaller")
  expect costs_of("Gold,1,0") == "menu.csv, line 2: Gold costs too much to count"
}

// Returns the sections and each dish's position among them.
fn sections_of(heading: Str, cells: [Str], by: Str) -> Text {
  {
    stock = kitchen.load(
      Sheet { file: "prices.csv", text: "ingredient,pack,price\nd0,1,1\nd1,1,1\nd2,1,1" },
      Sheet { file: "recipes.csv", text: "recipe,makes,ingredient,amount" },
    )
    var text = "dish,price,grill_seconds,{heading}"
    for at, cell in cells { text.add("\nd{at},2,0,{cell}") }
    menu = load(Sheet { file: "menu.csv", text }, stock, Currency {}, by)
    "{menu.sections.map(name => name.text).join(" ")} {menu.dishes.map(dish => dish.section)}"
  } catch e {
    e.message
  }
}

test "sections take their order and spelling from their first rows" {
  expect sections_of("section", ["Izgara", "Drinks", " ızgara "], "section")
    == "Izgara Drinks [0, 1, 0]"
}

test "the column of sections matches as a name does, and may be any column" {
  expect sections_of("KISIM", ["Grill"], " Kısım") == "Grill [0]"
  expect sections_of("note", ["", ""], "Dish") == "d0 d1 [0, 1]"
}

test "a missing or doubled column of sections, or a blank cell in it, is a mistake" {
  expect sections_of("secton", ["Grill"], "Section") == "menu.csv: there's no column called Section"
  expect sections_of("section,SECTION", ["Grill,Grill"], "section")
    == "menu.csv: there's more than one column called section"
  expect sections_of("section", ["Grill", " "], "section") == "menu.csv, line 3: section is blank"
}
