// --rise.
import server/scenarios { run_command, write_file }
import /src/helpers/output { new_price_headings, new_price_headings_for_pounds, printed, stopped }
import /src/helpers/reading { arrow_from_line, groups, parts_of }
import /src/helpers/shops { add_meal_deal, add_rows, four_dishes }
import /src/main { in_shop }

test "a rise adds its percentage to each plate's cost" with scenarios {
  expected = """
    {new_price_headings}
    Wrap   Star        6.00  1.40     4.60     2  20.00   92.00       40.0       2.30        4.46
    Shish  Puzzle      9.00  2.40     6.60     2  10.00   66.00       50.0       1.32        6.36
    Cola   Workhorse   1.50  0.50     1.00     2  60.00   60.00        0.0          -        0.95
    Ayran  Workhorse   2.00  0.60     1.40     2  20.00   28.00        0.0          -        1.34

    2 open days, 2027-01-04 to 2027-01-05. Popular from 19.25 a day, and profitable from 2.24 a plate.
    New prices: every cost up 10%.
    """
  in_shop(four_dishes, () => {
    expect run_command(". --table --rise 10") == printed(expected)
  })
}

test "a rise moves a dish across its own section's line, and changes each total" with scenarios {
  expected = """
    2 open days, 2027-01-04 to 2027-01-05.

    Section: Grill
    {new_price_headings_for_pounds}
    Wrap   Workhorse  £6.00  £1.40    £4.60     2  20.00  £92.00       40.0      £2.30       £3.76
    Shish  Puzzle     £9.00  £2.40    £6.60     2  10.00  £66.00       50.0      £1.32       £5.16  Dog
    Popular from 10.50 a day, and profitable from £5.27 a plate.
    Per open day: £158.00 profit, 90.0 grill minutes, £126.80 profit at the new prices.

    Section: Drinks
    {new_price_headings_for_pounds}
    Cola   Workhorse  £1.50  £0.50    £1.00     2  60.00  £60.00        0.0          -       £0.70
    Ayran  Puzzle     £2.00  £0.60    £1.40     2  20.00  £28.00        0.0          -       £1.04  Dog
    Popular from 28.00 a day, and profitable from £1.10 a plate.
    Per open day: £88.00 profit, 0.0 grill minutes, £62.80 profit at the new prices.

    Whole menu per open day: £246.00 profit, 90.0 grill minutes, £189.60 profit at the new prices.
    New prices: every cost up 60%.
    """
  in_shop(four_dishes, () => {
    expect run_command(". --table --rise 60% --currency £ --by section") == printed(expected)
  })
}

test "a rise rounds half a coin up, and is the first of the notes" with scenarios {
  expected = """
    {new_price_headings}
    Wrap   Star        6.00  1.40     4.60     2  20.00   92.00       40.0       2.30        4.49
    Shish  Puzzle      9.00  2.40     6.60     2  10.00   66.00       50.0       1.32        6.42
    Cola   Workhorse   1.50  0.50     1.00     2  60.00   60.00        0.0          -        0.96
    Ayran  Workhorse   2.00  0.60     1.40     2  20.00   28.00        0.0          -        1.35

    2 open days, 2027-01-04 to 2027-01-05. Popular from 19.25 a day, and profitable from 2.24 a plate.
    New prices: every cost up 7.5%.
    Not on the menu on any of those days: Roll.
    """
  in_shop(four_dishes, () => {
    add_rows("menu.csv", "Roll,1.00,0,Grill\n")
    add_rows("recipes.csv", "Roll,,Bread,1\n")
    add_rows("available.csv", "Roll,2027-02-01,,\n")
    expect run_command(". --table --rise 7.50") == printed(expected)
  })
}

test "a fall can be tried on just one section" with scenarios {
  expected = """
    2 open days, 2027-01-04 to 2027-01-05.

    Section: Drinks
    {new_price_headings}
    Cola   Workhorse   1.50  0.50     1.00     2  60.00   60.00        0.0          -        1.10  Star
    Ayran  Puzzle      2.00  0.60     1.40     2  20.00   28.00        0.0          -        1.52
    Popular from 28.00 a day, and profitable from 1.10 a plate.
    Per open day: 88.00 profit, 0.0 grill minutes, 96.40 profit at the new prices.

    Whole menu per open day: 246.00 profit, 90.0 grill minutes, 264.80 profit at the new prices.
    New prices: every cost down 20%.
    """
  in_shop(four_dishes, () => {
    expect run_command(". --table --rise -20 --by section --only drinks") == printed(expected)
  })
}

test "a rise is rounded to the shop's own coin" with scenarios {
  expected = """
    {new_price_headings}
    Wrap   Star        6.00  1.40     4.60     2  20.00   92.00       40.0       2.30        4.55
    Shish  Puzzle      9.00  2.40     6.60     2  10.00   66.00       50.0       1.32        6.50
    Cola   Workhorse   1.50  0.50     1.00     2  60.00   60.00        0.0          -        0.95
    Ayran  Workhorse   2.00  0.60     1.40     2  20.00   28.00        0.0          -        1.35

    2 open days, 2027-01-04 to 2027-01-05. Popular from 19.25 a day, and profitable from 2.25 a plate.
    New prices: every cost up 5%.
    """
  in_shop(four_dishes, () => {
    expect run_command(". --table --rise 5 --coin 0.05") == printed(expected)
  })
}

test "a rise of 0 changes no cost" with scenarios {
  expected = """
    {new_price_headings}
    Wrap   Star        6.00  1.40     4.60     2  20.00   92.00       40.0       2.30        4.60
    Shish  Puzzle      9.00  2.40     6.60     2  10.00   66.00       50.0       1.32        6.60
    Cola   Workhorse   1.50  0.50     1.00     2  60.00   60.00        0.0          -        1.00
    Ayran  Workhorse   2.00  0.60     1.40     2  20.00   28.00        0.0          -        1.40

    2 open days, 2027-01-04 to 2027-01-05. Popular from 19.25 a day, and profitable from 2.24 a plate.
    New prices: every cost up 0%.
    """
  in_shop(four_dishes, () => {
    expect run_command(". --table --rise 0") == printed(expected)
  })
}

test "a rise starts from a plate's exact cost, and not from the rounded one" with scenarios {
  in_shop(four_dishes, () => {
    // A shish costs 0.845, and a tenth more is 0.9295. A tenth more than 0.85 would round to 0.94.
    write_file(
      "prices.csv",
      "ingredient,pack,price\nLamb,1 kg,4.225\nBread,1,0\nCola,1,0\nAyran,1,0",
    )
    shish = run_command(". --table --rise 10").stdout
        .lines()
        .first_where(row => row.starts_with("Shish"))
      else panic("it's in the table")
    expect shish.words().get(3) == "0.85" and shish.words().last() == "8.07"
  })
}

test "a rise that makes a cost too large to count is pointed out" with scenarios {
  in_shop(four_dishes, () => {
    add_rows("menu.csv", "Gold,1,0,Grill\n")
    add_rows("prices.csv", "Gold,1,100000000000000\n")
    expect run_command(". --rise 0").exit_code == 0
    expect run_command(". --rise 1000")
      == stopped(1, "menu.csv, line 6: Gold costs too much to count")
  })
}

test "--rise needs a percentage in its range, and no file of new prices" with scenarios {
  in_shop(four_dishes, () => {
    for rest in [
      "10 --new-prices new.csv",
      "0 --new-prices missing.csv",
      "-101",
      "1000.01",
      "lots",
      "-x",
      "",
    ] {
      ran = run_command(". --table --rise {rest}")
      expect ran.exit_code == 2 and ran.stdout.is_empty() and ran.stderr.contains("--rise")
    }
  })
}

test "a rise has its arrows and notes, and is named once, above the first panel" with scenarios {
  in_shop(four_dishes, () => {
    picture = run_command(". --rise 60% --currency £ --by section").stdout
    [grill, drinks, _] = parts_of(picture) else panic("there are two sections")
    for (from, to) in [arrow_from_line(grill, "Shish"), arrow_from_line(drinks, "Ayran")] {
      expect to < 0.0 < from
    }

    expect grill.contains(">Shish would go from Puzzle to Dog: £6.60 to £5.16 a plate<")
    expect picture.cut_text("<line class='rule'").0
      .contains(">2 open days, 2027-01-04 to 2027-01-05. New prices: every cost up 60%.<")
    expect picture.count("every cost") == 1
  })
}

test "a rise of 0 gives no arrow, even to a dish that's on the line" with scenarios {
  in_shop(four_dishes, () => {
    add_meal_deal()
    picture = run_command(". --rise 0 --by category").stdout
    expect groups(picture, "arrow").is_empty()
      and picture.count(">No dish would change quarter<") == 3
  })
}

test "a rise draws the same chart as a retyped price list, but for its words" with scenarios {
  in_shop(four_dishes, () => {
    write_file(
      "prices.csv",
      "ingredient,pack,price\nLamb,1 kg,4.225\nBread,3,1\nCola,7,1\nAyran,9,5",
    )
    write_file(
      "new.csv",
      "ingredient,pack,price\nLamb,1 kg,46.475\nBread,3,11\nCola,7,11\nAyran,9,55",
    )
    options = each("", "--by section", "--by section --only grill", "--coin 0.05")
    retyped = run_command(". --new-prices new.csv {options}").stdout
    expect not groups(retyped, "arrow").is_empty() and not retyped.contains("every cost")
    expect run_command(". --rise 1000 {options}").stdout
      == retyped.replace("2027-01-05<", "2027-01-05. New prices: every cost up 1000%.<")
  })
}
