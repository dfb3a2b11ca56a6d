// The tests of the whole command are in command/, with a file for each subject.
import server/scenarios { run_command, write_file }
import ./helpers/label_checks
import ./helpers/output {
  headings, new_price_headings, new_price_headings_for_pounds, printed, stopped,
}
import ./helpers/reading { between, bubble_of, crossing_in, groups, number, parts_of }
import ./helpers/shops {
  add_meal_deal, add_rows, add_sweets_and_sides, example, four_dishes, rename, retype, sales_on,
  two_dishes, write_recipes, write_sales,
}

// Runs a scene on a simulated machine that has the real main, and these files.
pub fn in_shop(shop: [(Str, [u8])], scene: fn()) {
  scenarios.run(main, autostart: false, files: shop, scene)
}

test "two long names that begin alike are labeled whole" with scenarios {
  large = "Chicken shish with rice and salad (large)"
  small = "Chicken shish with rice and salad (small)"
  in_shop(two_dishes, () => {
    rename("Shish", large)
    rename("Wrap", small)
    picture = run_command(".").stdout
    expect picture.contains(">{large}</text>") and picture.contains(">{small}</text>")
    label_checks.expect_clear_labels(picture)
  })
}

test "each section has its own table, lines and total" with scenarios {
  expected = """
    2 open days, 2027-01-04 to 2027-01-05.

    Section: Grill
    {headings}
    Wrap   Workhorse   6.00  1.40     4.60     2  20.00   92.00       40.0       2.30
    Shish  Puzzle      9.00  2.40     6.60     2  10.00   66.00       50.0       1.32
    Popular from 10.50 a day, and profitable from 5.27 a plate.
    Per open day: 158.00 profit, 90.0 grill minutes.

    Section: Drinks
    {headings}
    Cola   Workhorse   1.50  0.50     1.00     2  60.00   60.00        0.0          -
    Ayran  Puzzle      2.00  0.60     1.40     2  20.00   28.00        0.0          -
    Popular from 28.00 a day, and profitable from 1.10 a plate.
    Per open day: 88.00 profit, 0.0 grill minutes.

    Whole menu per open day: 246.00 profit, 90.0 grill minutes.
    """
  in_shop(four_dishes, () => {
    expect run_command(". --table --by section") == printed(expected)
  })
}

test "new prices move a dish across its own section's line, and change each total" with scenarios {
  expected = """
    2 open days, 2027-01-04 to 2027-01-05.

    Section: Grill
    {new_price_headings_for_pounds}
    Wrap   Workhorse  £6.00  £1.40    £4.60     2  20.00  £92.00       40.0      £2.30       £3.80
    Shish  Puzzle     £9.00  £2.40    £6.60     2  10.00  £66.00       50.0      £1.32       £5.00  Dog
    Popular from 10.50 a day, and profitable from £5.27 a plate.
    Per open day: £158.00 profit, 90.0 grill minutes, £126.00 profit at the new prices.

    Section: Drinks
    {new_price_headings_for_pounds}
    Cola   Workhorse  £1.50  £0.50    £1.00     2  60.00  £60.00        0.0          -       £1.10  Star
    Ayran  Puzzle     £2.00  £0.60    £1.40     2  20.00  £28.00        0.0          -       £1.40
    Popular from 28.00 a day, and profitable from £1.10 a plate.
    Per open day: £88.00 profit, 0.0 grill minutes, £94.00 profit at the new prices.

    Whole menu per open day: £246.00 profit, 90.0 grill minutes, £220.00 profit at the new prices.
    """
  in_shop(four_dishes, () => {
    expect run_command(". --table --by section --new-prices new.csv --currency £")
      == printed(expected)
  })
}

test "a section of one dish is judged, and its total is over the shop's open days" with scenarios {
  expected = """
    3 open days, 2027-01-07 to 2027-01-09.

    Section: Grill
    {headings}
    Wrap   Workhorse   6.00  1.40     4.60     3  20.00   92.00       40.0       2.30
    Shish  Puzzle      9.10  2.40     6.70     3  10.33   69.23       51.7       1.34
    Popular from 10.62 a day, and profitable from 5.32 a plate.
    Per open day: 161.23 profit, 91.7 grill minutes.

    Section: Drinks
    {headings}
    Cola   Workhorse   1.50  0.50     1.00     3  60.33   60.33        0.0          -
    Ayran  Puzzle      2.00  0.60     1.40     3  20.00   28.00        0.0          -
    Popular from 28.12 a day, and profitable from 1.10 a plate.
    Per open day: 88.33 profit, 0.0 grill minutes.

    Section: Deals
    Dish       Quarter  Price  Cost   Profit  Days  Sales  Profit  Grill min   Profit a
                                     a plate        a day   a day      a day  grill min
    Meal deal  Star      7.00  1.90     5.10     1  10.00   51.00       20.0       2.55
    Popular from 7.00 a day, and profitable from 5.10 a plate.
    Only one dish, so there's nothing to compare it with.
    Per open day: 17.00 profit, 6.7 grill minutes.

    Whole menu per open day: 266.57 profit, 98.3 grill minutes.
    """
  in_shop(four_dishes, () => {
    add_meal_deal()
    expect run_command(". --table --by category") == printed(expected)
  })
}

test "a section that sold nothing names all its dishes" with scenarios {
  expected = """
    2 open days, 2027-01-04 to 2027-01-05.

    Section: Grill
    {headings}
    Wrap   Workhorse   6.00  1.40     4.60     2  20.00   92.00       40.0       2.30
    Shish  Puzzle      9.00  2.40     6.60     2  10.00   66.00       50.0       1.32
    Popular from 10.50 a day, and profitable from 5.27 a plate.
    Per open day: 158.00 profit, 90.0 grill minutes.

    Section: Drinks
    {headings}
    Cola   Workhorse   1.50  0.50     1.00     2  60.00   60.00        0.0          -
    Ayran  Puzzle      2.00  0.60     1.40     2  20.00   28.00        0.0          -
    Popular from 28.00 a day, and profitable from 1.10 a plate.
    Per open day: 88.00 profit, 0.0 grill minutes.

    Section: Sweets
    Nothing sold: Baklava, Sutlac.

    Section: Sides
    Dish   Quarter  Price  Cost   Profit  Days  Sales  Profit  Grill min   Profit a
                                 a plate        a day   a day      a day  grill min
    Chips  Star      2.80  0.40     2.40     2  12.50   30.00        0.0          -
    Popular from 8.75 a day, and profitable from 2.40 a plate.
    Only one dish, so there's nothing to compare it with.
    Per open day: 30.00 profit, 0.0 grill minutes.

    Whole menu per open day: 276.00 profit, 90.0 grill minutes.
    Not on the menu on any of those days: Sutlac, Rice.
    """
  in_shop(four_dishes, () => {
    add_sweets_and_sides()
    expect run_command(". --table --by section") == printed(expected)
  })
}

test "a missing column of sections is a mistake, but only with --by" with scenarios {
  in_shop(four_dishes, () => {
    intact = run_command(". --table")
    retype("menu.csv", "section", "secton")
    retype("menu.csv", "drinks", "")
    expect run_command(". --table --by section")
      == stopped(1, "menu.csv: there's no column called section")
    expect intact.exit_code == 0 and run_command(". --table") == intact
  })
}

test "a section's name, or an unsold dish's, can't send codes to the terminal" with scenarios {
  in_shop(four_dishes, () => {
    add_rows("menu.csv", "Tea\u{1b},1,0,Hot\u{1b}\n")
    add_rows("prices.csv", "Tea\u{1b},1,0.10\n")
    expect run_command(". --table --by section").stdout
      .contains("Section: Hot\u{fffd}\nNothing sold: Tea\u{fffd}.\n")
  })
}

// Returns how far right of its panel's profit line the only arrow begins and ends.
fn arrow_from_line(part: Str, dish: Str) -> (F64, F64) {
  [arrow] = groups(part, "arrow") else panic("there's one arrow")
  expect arrow.contains("<title>{dish}<")
  line = crossing_in(part).x
  tip = between(arrow, "points='", ",").to_float() else panic("that's not a point")
  (number(arrow, "x1") - line, tip - line)
}

test "each section has a panel, with its own lines, arrows, total and notes" with scenarios {
  in_shop(four_dishes, () => {
    picture = run_command(". --by section --new-prices new.csv --currency £").stdout
    [grill, drinks, rest] = parts_of(picture) else panic("there are two sections")
    for words in [
      "Grill",
      "profitable from £5.27",
      "Per open day: £158.00 profit, 90.0 grill minutes, £126.00 profit at the new prices.",
      "Shish would go from Puzzle to Dog: £6.60 to £5.00 a plate",
    ] {
      expect grill.contains(">{words}<") and picture.count(">{words}<") == 1
    }

    expect drinks.contains(">Drinks<") and drinks.contains(">profitable from £1.10<")
    (from, to) = arrow_from_line(grill, "Shish")
    expect to < 0.0 < from
    expect arrow_from_line(drinks, "Cola").1 == 0.0
    for drink in ["Cola", "Ayran"] {
      expect bubble_of(drinks, drink).count("class='mark'") == 4
        and drinks.contains(">{drink}</text>")
    }

    expect rest.contains(">Whole menu per open day: £246.00 profit, 90.0 grill minutes, £220.00")
    expect picture.count("Whole menu") == 1 and picture.count("Area is grill time") == 1
  })
}

test "a dish that's alone in its panel is drawn to the whole page's scale" with scenarios {
  in_shop(four_dishes, () => {
    add_meal_deal()
    picture = run_command(". --by category").stdout
    (deal, wrap) =
      (number(bubble_of(picture, "Meal deal"), "r"), number(bubble_of(picture, "Wrap"), "r"))
    expect ((deal / wrap).powi(2) - 0.5).abs() < 1e-12
    expect parts_of(picture).map(part => part.contains(">Only one dish, so"))
      == [false, false, true, false]
  })
}

test "a section that sold nothing has words in place of a panel" with scenarios {
  in_shop(four_dishes, () => {
    add_sweets_and_sides()
    picture = run_command(". --by section").stdout
    [_, _, sweets, _, rest] = parts_of(picture) else panic("there are four sections")
    expect sweets.contains(">Sweets<") and sweets.contains(">Nothing sold: Baklava, Sutlac.<")
    expect sweets.count("<text") == 2 and picture.count("class='panel'") == 3
    expect rest.contains(">Sutlac<")
      and rest.contains(">Rice<")
      and picture.count("Not judged") == 1
  })
}

test "--only keeps the whole menu's total and notes" with scenarios {
  expected = """
    2 open days, 2027-01-04 to 2027-01-05.

    Section: Drinks
    {headings}
    Cola   Workhorse   1.50  0.50     1.00     2  90.00   90.00        0.0          -
    Ayran  Puzzle      2.00  0.60     1.40     2  30.00   42.00        0.0          -
    Popular from 42.00 a day, and profitable from 1.10 a plate.
    Per open day: 132.00 profit, 0.0 grill minutes.

    Whole menu per open day: 369.00 profit, 135.0 grill minutes.
    Sales that may be entered twice: 2027-01-05.
    """
  in_shop(four_dishes, () => {
    add_rows("sales.csv", sales_on("2027-01-05"))
    expect run_command(". --table --by section --only DRINKS") == printed(expected)
    [drinks, rest] =
      parts_of(run_command(". --by section --only DRINKS").stdout) else panic("there's one section")
    expect drinks.contains(">Drinks<") and rest.contains(">Sales that may be entered twice<")
    expect rest.contains(">Whole menu per open day: 369.00 profit, 135.0 grill minutes.<")
  })
}

test "--only changes no bubble's size" with scenarios {
  in_shop(four_dishes, () => {
    add_meal_deal()
    picture = run_command(". --by category --only deals").stdout
    expect groups(picture, "dish")
      == [bubble_of(run_command(". --by category").stdout, "Meal deal")]
  })
}

test "--only may name a section that sold nothing" with scenarios {
  in_shop(four_dishes, () => {
    add_sweets_and_sides()
    picture = run_command(". --by section --only sweets").stdout
    expect picture.contains(">Nothing sold: Baklava, Sutlac.<") and not picture.contains("<circle")
    expect picture.contains(">Whole menu per open day: 276.00 profit, 90.0 grill minutes.<")
  })
}

test "--only needs --by, and a name that's a section" with scenarios {
  in_shop(four_dishes, () => {
    ran = run_command(". --table --only Drinks")
    expect ran.exit_code == 2 and ran.stdout.is_empty() and ran.stderr.contains("--only needs --by")
    expect run_command(". --table --by section --only Sweets")
      == stopped(2, "--only: there's no section called Sweets. The sections are: Grill, Drinks")
  })
}

test "--only hides no mistake in another section" with scenarios {
  in_shop(four_dishes, () => {
    retype("menu.csv", "GRILL", "")
    expect run_command(". --table --by section --only Drinks")
      == stopped(1, "menu.csv, line 4: section is blank")
  })
}

test "a drink's price and sales change nothing in the grill's table or panel" (
  price: u16,
  first: u16,
  second: u16,
) with scenarios {
  in_shop(four_dishes, () => {
    command = ". --by section --new-prices new.csv"
    (rows, picture) = (run_command("{command} --table").stdout, run_command(command).stdout)
    retype("menu.csv", "1.50", "{price}/100")
    write_sales(
      sales_on("2027-01-04").replace("Cola,60", "Cola,{first}")
        + sales_on("2027-01-05").replace("Cola,60", "Cola,{second}")
    )
    expect run_command("{command} --table").stdout.starts_with(rows.cut_text("Section: Drinks").0)
    expect parts_of(run_command(command).stdout)[0] == parts_of(picture)[0]
  })
}

test "a rise adds its percentage to each plate's cost" with scenarios {
  expected = """
    {new_price_headings}
    Wrap   Star        6.00  1.40     4.60     2  20.00   92.00       40.0       2.30        4.46
    Shish  Puzzle      9.00  2.40     6.60     2  10.00   66.00       50.0       1.32        6.36
    Cola   Workhorse   1.50  0.50     1.00     2  60.00   60.00        0.0          -        0.95
    Ayran  Workhorse   2.00  0.60     1.40     2  20.00   28.00        0.0          -        1.34

    2 open days, 2027-01-04 to 2027-01-05. Popular from 19.25 a day, and profitable from 2.24 a plate.
    New prices: every cost up 10%.
    """
  in_shop(four_dishes, () => {
    expect run_command(". --table --rise 10") == printed(expected)
  })
}

test "a rise moves a dish across its own section's line, and changes each total" with scenarios {
  expected = """
    2 open days, 2027-01-04 to 2027-01-05.

    Section: Grill
    {new_price_headings_for_pounds}
    Wrap   Workhorse  £6.00  £1.40    £4.60     2  20.00  £92.00       40.0      £2.30       £3.76
    Shish  Puzzle     £9.00  £2.40    £6.60     2  10.00  £66.00       50.0      £1.32       £5.16  Dog
    Popular from 10.50 a day, and profitable from £5.27 a plate.
    Per open day: £158.00 profit, 90.0 grill minutes, £126.80 profit at the new prices.

    Section: Drinks
    {new_price_headings_for_pounds}
    Cola   Workhorse  £1.50  £0.50    £1.00     2  60.00  £60.00        0.0          -       £0.70
    Ayran  Puzzle     £2.00  £0.60    £1.40     2  20.00  £28.00        0.0          -       £1.04  Dog
    Popular from 28.00 a day, and profitable from £1.10 a plate.
    Per open day: £88.00 profit, 0.0 grill minutes, £62.80 profit at the new prices.

    Whole menu per open day: £246.00 profit, 90.0 grill minutes, £189.60 profit at the new prices.
    New prices: every cost up 60%.
    """
  in_shop(four_dishes, () => {
    expect run_command(". --table --rise 60% --currency £ --by section") == printed(expected)
  })
}

test "a rise rounds half a coin up, and is the first of the notes" with scenarios {
  expected = """
    {new_price_headings}
    Wrap   Star        6.00  1.40     4.60     2  20.00   92.00       40.0       2.30        4.49
    Shish  Puzzle      9.00  2.40     6.60     2  10.00   66.00       50.0       1.32        6.42
    Cola   Workhorse   1.50  0.50     1.00     2  60.00   60.00        0.0          -        0.96
    Ayran  Workhorse   2.00  0.60     1.40     2  20.00   28.00        0.0          -        1.35

    2 open days, 2027-01-04 to 2027-01-05. Popular from 19.25 a day, and profitable from 2.24 a plate.
    New prices: every cost up 7.5%.
    Not on the menu on any of those days: Roll.
    """
  in_shop(four_dishes, () => {
    add_rows("menu.csv", "Roll,1.00,0,Grill\n")
    add_rows("recipes.csv", "Roll,,Bread,1\n")
    add_rows("available.csv", "Roll,2027-02-01,,\n")
    expect run_command(". --table --rise 7.50") == printed(expected)
  })
}

test "a fall can be tried on just one section" with scenarios {
  expected = """
    2 open days, 2027-01-04 to 2027-01-05.

    Section: Drinks
    {new_price_headings}
    Cola   Workhorse   1.50  0.50     1.00     2  60.00   60.00        0.0          -        1.10  Star
    Ayran  Puzzle      2.00  0.60     1.40     2  20.00   28.00        0.0          -        1.52
    Popular from 28.00 a day, and profitable from 1.10 a plate.
    Per open day: 88.00 profit, 0.0 grill minutes, 96.40 profit at the new prices.

    Whole menu per open day: 246.00 profit, 90.0 grill minutes, 264.80 profit at the new prices.
    New prices: every cost down 20%.
    """
  in_shop(four_dishes, () => {
    expect run_command(". --table --rise -20 --by section --only drinks") == printed(expected)
  })
}

test "a rise is rounded to the shop's own coin" with scenarios {
  expected = """
    {new_price_headings}
    Wrap   Star        6.00  1.40     4.60     2  20.00   92.00       40.0       2.30        4.55
    Shish  Puzzle      9.00  2.40     6.60     2  10.00   66.00       50.0       1.32        6.50
    Cola   Workhorse   1.50  0.50     1.00     2  60.00   60.00        0.0          -        0.95
    Ayran  Workhorse   2.00  0.60     1.40     2  20.00   28.00        0.0          -        1.35

    2 open days, 2027-01-04 to 2027-01-05. Popular from 19.25 a day, and profitable from 2.25 a plate.
    New prices: every cost up 5%.
    """
  in_shop(four_dishes, () => {
    expect run_command(". --table --rise 5 --coin 0.05") == printed(expected)
  })
}

test "a rise of 0 changes no cost" with scenarios {
  expected = """
    {new_price_headings}
    Wrap   Star        6.00  1.40     4.60     2  20.00   92.00       40.0       2.30        4.60
    Shish  Puzzle      9.00  2.40     6.60     2  10.00   66.00       50.0       1.32        6.60
    Cola   Workhorse   1.50  0.50     1.00     2  60.00   60.00        0.0          -        1.00
    Ayran  Workhorse   2.00  0.60     1.40     2  20.00   28.00        0.0          -        1.40

    2 open days, 2027-01-04 to 2027-01-05. Popular from 19.25 a day, and profitable from 2.24 a plate.
    New prices: every cost up 0%.
    """
  in_shop(four_dishes, () => {
    expect run_command(". --table --rise 0") == printed(expected)
  })
}

test "--rise needs a percentage in its range, and no file of new prices" with scenarios {
  in_shop(four_dishes, () => {
    for rest in [
      "10 --new-prices new.csv",
      "0 --new-prices missing.csv",
      "-101",
      "1000.01",
      "lots",
      "-x",
      "",
    ] {
      ran = run_command(". --table --rise {rest}")
      expect ran.exit_code == 2 and ran.stdout.is_empty() and ran.stderr.contains("--rise")
    }
  })
}

test "a rise starts from a plate's exact cost, and not from the rounded one" with scenarios {
  in_shop(four_dishes, () => {
    // A shish costs 0.845, and a tenth more is 0.9295. A tenth more than 0.85 would round to 0.94.
    write_file(
      "prices.csv",
      "ingredient,pack,price\nLamb,1 kg,4.225\nBread,1,0\nCola,1,0\nAyran,1,0",
    )
    shish = run_command(". --table --rise 10").stdout
        .lines()
        .first_where(row => row.starts_with("Shish"))
      else panic("it's in the table")
    expect shish.words().get(3) == "0.85" and shish.words().last() == "8.07"
  })
}

test "a rise that makes a cost too large to count is pointed out" with scenarios {
  in_shop(four_dishes, () => {
    add_rows("menu.csv", "Gold,1,0,Grill\n")
    add_rows("prices.csv", "Gold,1,100000000000000\n")
    expect run_command(". --rise 0").exit_code == 0
    expect run_command(". --rise 1000")
      == stopped(1, "menu.csv, line 6: Gold costs too much to count")
  })
}

test "a rise has its arrows and notes, and is named once, above the first panel" with scenarios {
  in_shop(four_dishes, () => {
    picture = run_command(". --rise 60% --currency £ --by section").stdout
    [grill, drinks, _] = parts_of(picture) else panic("there are two sections")
    for (from, to) in [arrow_from_line(grill, "Shish"), arrow_from_line(drinks, "Ayran")] {
      expect to < 0.0 < from
    }

    expect grill.contains(">Shish would go from Puzzle to Dog: £6.60 to £5.16 a plate<")
    expect picture.cut_text("<line class='rule'").0
      .contains(">2 open days, 2027-01-04 to 2027-01-05. New prices: every cost up 60%.<")
    expect picture.count("every cost") == 1
  })
}

test "a rise of 0 gives no arrow, even to a dish that's on the line" with scenarios {
  in_shop(four_dishes, () => {
    add_meal_deal()
    picture = run_command(". --rise 0 --by category").stdout
    expect groups(picture, "arrow").is_empty()
      and picture.count(">No dish would change quarter<") == 3
  })
}

test "a rise draws the same chart as a retyped price list, but for its words" with scenarios {
  in_shop(four_dishes, () => {
    write_file(
      "prices.csv",
      "ingredient,pack,price\nLamb,1 kg,4.225\nBread,3,1\nCola,7,1\nAyran,9,5",
    )
    write_file(
      "new.csv",
      "ingredient,pack,price\nLamb,1 kg,46.475\nBread,3,11\nCola,7,11\nAyran,9,55",
    )
    options = each("", "--by section", "--by section --only grill", "--coin 0.05")
    retyped = run_command(". --new-prices new.csv {options}").stdout
    expect not groups(retyped, "arrow").is_empty() and not retyped.contains("every cost")
    expect run_command(". --rise 1000 {options}").stdout
      == retyped.replace("2027-01-05<", "2027-01-05. New prices: every cost up 1000%.<")
  })
}

data Bought { name: Text, price: Text, cost: Text, plates: Int, grill_seconds: Int = 0 }

// Writes one open day's files, with everything always on the menu and bought ready to sell.
fn write_day(dishes: [Bought]) {
  menu = dishes.map(dish => "{dish.name},{dish.price},{dish.grill_seconds}\n")
  write_file("menu.csv", "dish,price,grill_seconds\n{menu.join("")}")
  prices = dishes.map(dish => "{dish.name},1,{dish.cost}\n")
  write_file("prices.csv", "ingredient,pack,price\n{prices.join("")}")
  spells = dishes.map(dish => "{dish.name},,,\n")
  write_file("available.csv", "dish,from,to,weekdays\n{spells.join("")}")
  write_recipes([])
  write_sales(dishes.map(dish => "2027-01-04,{dish.name},{dish.plates}").join("\n"))
}

test "each of many cans has a line to its own marks, among the Dogs, or is listed" with scenarios {
  cans = List.filled_by(each(7, 13), at => Bought {
    name: "Can {at + 1}",
    price: "1.50",
    cost: "0.45",
    plates: 5,
  })

  grilled: List<Bought> = [
    Bought { name: "Shish", price: "12.00", cost: "2.00", plates: 30, grill_seconds: 300 },
    Bought { name: "Wrap", price: "7.00", cost: "2.00", plates: 60, grill_seconds: 300 },
  ]

  in_shop([], () => {
    write_day(cans + grilled)
    picture = run_command(".").stdout
    label_checks.expect_plain_leaders(picture)

    // The last three have the outermost marks, which a line can reach.
    expect cans.last_items(3).all(can => picture.contains(">{can.name}</text>"))
    for can in cans {
      expect bubble_of(picture, can.name).starts_with(" dog'")
      expect picture.count(">{can.name}</text>") + picture.count("'>{can.name}: 1.05 a plate") == 1
    }
  })
}

test "drinks on each side of the profit line have lines that end on their own side" with scenarios {
  in_shop([], () => {
    write_day([
      Bought { name: "Cola", price: "2.05", cost: "1.00", plates: 50 },
      Bought { name: "Lemonade", price: "2.04", cost: "1.00", plates: 40 },
      Bought { name: "Ayran", price: "2.45", cost: "1.00", plates: 10 },
      Bought { name: "Water", price: "1.60", cost: "1.00", plates: 10 },
    ])
    picture = run_command(".").stdout
    expect picture.contains(">profitable from 1.05<") and groups(picture, "label").size == 4
    expect bubble_of(picture, "Cola").starts_with(" star'")
    expect bubble_of(picture, "Lemonade").starts_with(" workhorse'")
    label_checks.expect_leaders_at_own_marks(picture)

    // There's room, so the label's end of each line is on that side too.
    line = crossing_in(picture).x
    for label in groups(picture, "label") {
      expect (number(label, "x2") > line) == (label.contains(">Cola<") or label.contains(">Ayran<"))
    }
  })
}

test "every dish in the example has a label" with scenarios {
  options = "{each("", "--by section")} {each("", "--new-prices new-prices.csv")}"
  in_shop(example, () => {
    expect groups(run_command(". --currency £ {options}").stdout, "label").size == 15
  })
}
