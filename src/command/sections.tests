// --by and --only.
import server/scenarios { run_command }
import /src/helpers/output { headings, new_price_headings_for_pounds, printed, stopped }
import /src/helpers/reading { arrow_from_line, bubble_of, groups, number, parts_of }
import /src/helpers/shops {
  add_meal_deal, add_rows, add_sweets_and_sides, four_dishes, retype, sales_on, write_sales,
}
import /src/main { in_shop }

test "each section has its own table, lines and total" with scenarios {
  expected = """
    2 open days, 2027-01-04 to 2027-01-05.

    Section: Grill
    {headings}
    Wrap   Workhorse   6.00  1.40     4.60     2  20.00   92.00       40.0       2.30
    Shish  Puzzle      9.00  2.40     6.60     2  10.00   66.00       50.0       1.32
    Popular from 10.50 a day, and profitable from 5.27 a plate.
    Per open day: 158.00 profit, 90.0 grill minutes.

    Section: Drinks
    {headings}
    Cola   Workhorse   1.50  0.50     1.00     2  60.00   60.00        0.0          -
    Ayran  Puzzle      2.00  0.60     1.40     2  20.00   28.00        0.0          -
    Popular from 28.00 a day, and profitable from 1.10 a plate.
    Per open day: 88.00 profit, 0.0 grill minutes.

    Whole menu per open day: 246.00 profit, 90.0 grill minutes.
    """
  in_shop(four_dishes, () => {
    expect run_command(". --table --by section") == printed(expected)
  })
}

test "new prices move a dish across its own section's line, and change each total" with scenarios {
  expected = """
    2 open days, 2027-01-04 to 2027-01-05.

    Section: Grill
    {new_price_headings_for_pounds}
    Wrap   Workhorse  £6.00  £1.40    £4.60     2  20.00  £92.00       40.0      £2.30       £3.80
    Shish  Puzzle     £9.00  £2.40    £6.60     2  10.00  £66.00       50.0      £1.32       £5.00  Dog
    Popular from 10.50 a day, and profitable from £5.27 a plate.
    Per open day: £158.00 profit, 90.0 grill minutes, £126.00 profit at the new prices.

    Section: Drinks
    {new_price_headings_for_pounds}
    Cola   Workhorse  £1.50  £0.50    £1.00     2  60.00  £60.00        0.0          -       £1.10  Star
    Ayran  Puzzle     £2.00  £0.60    £1.40     2  20.00  £28.00        0.0          -       £1.40
    Popular from 28.00 a day, and profitable from £1.10 a plate.
    Per open day: £88.00 profit, 0.0 grill minutes, £94.00 profit at the new prices.

    Whole menu per open day: £246.00 profit, 90.0 grill minutes, £220.00 profit at the new prices.
    """
  in_shop(four_dishes, () => {
    expect run_command(". --table --by section --new-prices new.csv --currency £")
      == printed(expected)
  })
}

test "a section of one dish is judged, and its total is over the shop's open days" with scenarios {
  expected = """
    3 open days, 2027-01-07 to 2027-01-09.

    Section: Grill
    {headings}
    Wrap   Workhorse   6.00  1.40     4.60     3  20.00   92.00       40.0       2.30
    Shish  Puzzle      9.10  2.40     6.70     3  10.33   69.23       51.7       1.34
    Popular from 10.62 a day, and profitable from 5.32 a plate.
    Per open day: 161.23 profit, 91.7 grill minutes.

    Section: Drinks
    {headings}
    Cola   Workhorse   1.50  0.50     1.00     3  60.33   60.33        0.0          -
    Ayran  Puzzle      2.00  0.60     1.40     3  20.00   28.00        0.0          -
    Popular from 28.12 a day, and profitable from 1.10 a plate.
    Per open day: 88.33 profit, 0.0 grill minutes.

    Section: Deals
    Dish       Quarter  Price  Cost   Profit  Days  Sales  Profit  Grill min   Profit a
                                     a plate        a day   a day      a day  grill min
    Meal deal  Star      7.00  1.90     5.10     1  10.00   51.00       20.0       2.55
    Popular from 7.00 a day, and profitable from 5.10 a plate.
    Only one dish, so there's nothing to compare it with.
    Per open day: 17.00 profit, 6.7 grill minutes.

    Whole menu per open day: 266.57 profit, 98.3 grill minutes.
    """
  in_shop(four_dishes, () => {
    add_meal_deal()
    expect run_command(". --table --by category") == printed(expected)
  })
}

test "a section that sold nothing names all its dishes" with scenarios {
  expected = """
    2 open days, 2027-01-04 to 2027-01-05.

    Section: Grill
    {headings}
    Wrap   Workhorse   6.00  1.40     4.60     2  20.00   92.00       40.0       2.30
    Shish  Puzzle      9.00  2.40     6.60     2  10.00   66.00       50.0       1.32
    Popular from 10.50 a day, and profitable from 5.27 a plate.
    Per open day: 158.00 profit, 90.0 grill minutes.

    Section: Drinks
    {headings}
    Cola   Workhorse   1.50  0.50     1.00     2  60.00   60.00        0.0          -
    Ayran  Puzzle      2.00  0.60     1.40     2  20.00   28.00        0.0          -
    Popular from 28.00 a day, and profitable from 1.10 a plate.
    Per open day: 88.00 profit, 0.0 grill minutes.

    Section: Sweets
    Nothing sold: Baklava, Sutlac.

    Section: Sides
    Dish   Quarter  Price  Cost   Profit  Days  Sales  Profit  Grill min   Profit a
                                 a plate        a day   a day      a day  grill min
    Chips  Star      2.80  0.40     2.40     2  12.50   30.00        0.0          -
    Popular from 8.75 a day, and profitable from 2.40 a plate.
    Only one dish, so there's nothing to compare it with.
    Per open day: 30.00 profit, 0.0 grill minutes.

    Whole menu per open day: 276.00 profit, 90.0 grill minutes.
    Not on the menu on any of those days: Sutlac, Rice.
    """
  in_shop(four_dishes, () => {
    add_sweets_and_sides()
    expect run_command(". --table --by section") == printed(expected)
  })
}

test "a missing column of sections is a mistake, but only with --by" with scenarios {
  in_shop(four_dishes, () => {
    intact = run_command(". --table")
    retype("menu.csv", "section", "secton")
    retype("menu.csv", "drinks", "")
    expect run_command(". --table --by section")
      == stopped(1, "menu.csv: there's no column called section")
    expect intact.exit_code == 0 and run_command(". --table") == intact
  })
}

test "a section's name, or an unsold dish's, can't send codes to the terminal" with scenarios {
  in_shop(four_dishes, () => {
    add_rows("menu.csv", "Tea\u{1b},1,0,Hot\u{1b}\n")
    add_rows("prices.csv", "Tea\u{1b},1,0.10\n")
    expect run_command(". --table --by section").stdout
      .contains("Section: Hot\u{fffd}\nNothing sold: Tea\u{fffd}.\n")
  })
}

test "each section has a panel, with its own lines, arrows, total and notes" with scenarios {
  in_shop(four_dishes, () => {
    picture = run_command(". --by section --new-prices new.csv --currency £").stdout
    [grill, drinks, rest] = parts_of(picture) else panic("there are two sections")
    for words in [
      "Grill",
      "profitable from £5.27",
      "Per open day: £158.00 profit, 90.0 grill minutes, £126.00 profit at the new prices.",
      "Shish would go from Puzzle to Dog: £6.60 to £5.00 a plate",
    ] {
      expect grill.contains(">{words}<") and picture.count(">{words}<") == 1
    }

    expect drinks.contains(">Drinks<") and drinks.contains(">profitable from £1.10<")
    (from, to) = arrow_from_line(grill, "Shish")
    expect to < 0.0 < from
    expect arrow_from_line(drinks, "Cola").1 == 0.0
    for drink in ["Cola", "Ayran"] {
      expect bubble_of(drinks, drink).count("class='mark'") == 4
        and drinks.contains(">{drink}</text>")
    }

    expect rest.contains(">Whole menu per open day: £246.00 profit, 90.0 grill minutes, £220.00")
    expect picture.count("Whole menu") == 1 and picture.count("Area is grill time") == 1
  })
}

test "a dish that's alone in its panel is drawn to the whole page's scale" with scenarios {
  in_shop(four_dishes, () => {
    add_meal_deal()
    picture = run_command(". --by category").stdout
    (deal, wrap) =
      (number(bubble_of(picture, "Meal deal"), "r"), number(bubble_of(picture, "Wrap"), "r"))
    expect ((deal / wrap).powi(2) - 0.5).abs() < 1e-12
    expect parts_of(picture).map(part => part.contains(">Only one dish, so"))
      == [false, false, true, false]
  })
}

test "a section that sold nothing has words in place of a panel" with scenarios {
  in_shop(four_dishes, () => {
    add_sweets_and_sides()
    picture = run_command(". --by section").stdout
    [_, _, sweets, _, rest] = parts_of(picture) else panic("there are four sections")
    expect sweets.contains(">Sweets<") and sweets.contains(">Nothing sold: Baklava, Sutlac.<")
    expect sweets.count("<text") == 2 and picture.count("class='panel'") == 3
    expect rest.contains(">Sutlac<")
      and rest.contains(">Rice<")
      and picture.count("Not judged") == 1
  })
}

test "a drink's price and sales change nothing in the grill's table or panel" (
  price: u16,
  first: u16,
  second: u16,
) with scenarios {
  in_shop(four_dishes, () => {
    command = ". --by section --new-prices new.csv"
    (rows, picture) = (run_command("{command} --table").stdout, run_command(command).stdout)
    retype("menu.csv", "1.50", "{price}/100")
    write_sales(
      sales_on("2027-01-04").replace("Cola,60", "Cola,{first}")
        + sales_on("2027-01-05").replace("Cola,60", "Cola,{second}")
    )
    expect run_command("{command} --table").stdout.starts_with(rows.cut_text("Section: Drinks").0)
    expect parts_of(run_command(command).stdout)[0] == parts_of(picture)[0]
  })
}

test "--only keeps the whole menu's total and notes" with scenarios {
  expected = """
    2 open days, 2027-01-04 to 2027-01-05.

    Section: Drinks
    {headings}
    Cola   Workhorse   1.50  0.50     1.00     2  90.00   90.00        0.0          -
    Ayran  Puzzle      2.00  0.60     1.40     2  30.00   42.00        0.0          -
    Popular from 42.00 a day, and profitable from 1.10 a plate.
    Per open day: 132.00 profit, 0.0 grill minutes.

    Whole menu per open day: 369.00 profit, 135.0 grill minutes.
    Sales that may be entered twice: 2027-01-05.
    """
  in_shop(four_dishes, () => {
    add_rows("sales.csv", sales_on("2027-01-05"))
    expect run_command(". --table --by section --only DRINKS") == printed(expected)
    [drinks, rest] =
      parts_of(run_command(". --by section --only DRINKS").stdout) else panic("there's one section")
    expect drinks.contains(">Drinks<") and rest.contains(">Sales that may be entered twice<")
    expect rest.contains(">Whole menu per open day: 369.00 profit, 135.0 grill minutes.<")
  })
}

test "--only changes no bubble's size" with scenarios {
  in_shop(four_dishes, () => {
    add_meal_deal()
    picture = run_command(". --by category --only deals").stdout
    expect groups(picture, "dish")
      == [bubble_of(run_command(". --by category").stdout, "Meal deal")]
  })
}

test "--only may name a section that sold nothing" with scenarios {
  in_shop(four_dishes, () => {
    add_sweets_and_sides()
    picture = run_command(". --by section --only sweets").stdout
    expect picture.contains(">Nothing sold: Baklava, Sutlac.<") and not picture.contains("<circle")
    expect picture.contains(">Whole menu per open day: 276.00 profit, 90.0 grill minutes.<")
  })
}

test "--only needs --by, and a name that's a section" with scenarios {
  in_shop(four_dishes, () => {
    ran = run_command(". --table --only Drinks")
    expect ran.exit_code == 2 and ran.stdout.is_empty() and ran.stderr.contains("--only needs --by")
    expect run_command(". --table --by section --only Sweets")
      == stopped(2, "--only: there's no section called Sweets. The sections are: Grill, Drinks")
  })
}

test "--only hides no mistake in another section" with scenarios {
  in_shop(four_dishes, () => {
    retype("menu.csv", "GRILL", "")
    expect run_command(". --table --by section --only Drinks")
      == stopped(1, "menu.csv, line 4: section is blank")
  })
}
