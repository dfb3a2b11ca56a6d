// The chart's labels, and their lines.
import server/scenarios { run_command, write_file }
import /src/helpers/label_checks
import /src/helpers/reading { bubble_of, crossing_in, groups, number }
import /src/helpers/shops { example, rename, two_dishes, write_recipes, write_sales }
import /src/main { in_shop }

data Bought { name: Text, price: Text, cost: Text, plates: Int, grill_seconds: Int = 0 }

// Writes one open day's files, with everything always on the menu and bought ready to sell.
fn write_day(dishes: [Bought]) {
  menu = dishes.map(dish => "{dish.name},{dish.price},{dish.grill_seconds}\n")
  write_file("menu.csv", "dish,price,grill_seconds\n{menu.join("")}")
  prices = dishes.map(dish => "{dish.name},1,{dish.cost}\n")
  write_file("prices.csv", "ingredient,pack,price\n{prices.join("")}")
  spells = dishes.map(dish => "{dish.name},,,\n")
  write_file("available.csv", "dish,from,to,weekdays\n{spells.join("")}")
  write_recipes([])
  write_sales(dishes.map(dish => "2027-01-04,{dish.name},{dish.plates}").join("\n"))
}

test "every dish in the example has a label" with scenarios {
  options = "{each("", "--by section")} {each("", "--new-prices new-prices.csv")}"
  in_shop(example, () => {
    expect groups(run_command(". --currency £ {options}").stdout, "label").size == 15
  })
}

test "two long names that begin alike are labeled whole" with scenarios {
  large = "Chicken shish with rice and salad (large)"
  small = "Chicken shish with rice and salad (small)"
  in_shop(two_dishes, () => {
    rename("Shish", large)
    rename("Wrap", small)
    picture = run_command(".").stdout
    expect picture.contains(">{large}</text>") and picture.contains(">{small}</text>")
    label_checks.expect_clear_labels(picture)
  })
}

test "each of many cans has a line to its own marks, among the Dogs, or is listed" with scenarios {
  cans = List.filled_by(each(7, 13), at => Bought {
    name: "Can {at + 1}",
    price: "1.50",
    cost: "0.45",
    plates: 5,
  })

  grilled: List<Bought> = [
    Bought { name: "Shish", price: "12.00", cost: "2.00", plates: 30, grill_seconds: 300 },
    Bought { name: "Wrap", price: "7.00", cost: "2.00", plates: 60, grill_seconds: 300 },
  ]

  in_shop([], () => {
    write_day(cans + grilled)
    picture = run_command(".").stdout
    label_checks.expect_plain_leaders(picture)

    // The last three have the outermost marks, which a line can reach.
    expect cans.last_items(3).all(can => picture.contains(">{can.name}</text>"))
    for can in cans {
      expect bubble_of(picture, can.name).starts_with(" dog'")
      expect picture.count(">{can.name}</text>") + picture.count("'>{can.name}: 1.05 a plate") == 1
    }
  })
}

test "drinks on each side of the profit line have lines that end on their own side" with scenarios {
  in_shop([], () => {
    write_day([
      Bought { name: "Cola", price: "2.05", cost: "1.00", plates: 50 },
      Bought { name: "Lemonade", price: "2.04", cost: "1.00", plates: 40 },
      Bought { name: "Ayran", price: "2.45", cost: "1.00", plates: 10 },
      Bought { name: "Water", price: "1.60", cost: "1.00", plates: 10 },
    ])
    picture = run_command(".").stdout
    expect picture.contains(">profitable from 1.05<") and groups(picture, "label").size == 4
    expect bubble_of(picture, "Cola").starts_with(" star'")
    expect bubble_of(picture, "Lemonade").starts_with(" workhorse'")
    label_checks.expect_leaders_at_own_marks(picture)

    // There's room, so the label's end of each line is on that side too.
    line = crossing_in(picture).x
    for label in groups(picture, "label") {
      expect (number(label, "x2") > line) == (label.contains(">Cola<") or label.contains(">Ayran<"))
    }
  })
}
