// Each dish's figures and quarter, at today's prices and at new ones.
import server/scenarios { run_command, write_file }
import /src/helpers/output { headings, printed }
import /src/helpers/shops { two_dishes, weekend_shop, write_recipes }
import /src/main { in_shop }

// Returns the last two words of the rows for the wrap and the shish.
fn moves_with_lamb_at(price: Str) -> List<Text> {
  write_file("new.csv", "ingredient,pack,price\nLamb,1 kg,{price}")
  rows = run_command("shop --table --new-prices new.csv").stdout.lines()[2..4].map(row => Text(row))
  rows.map(row => row.words().list().last_items(2).join(" "))
}

test "the table has each dish's figures, with the best earner first" with scenarios {
  expected = """
    Dish   Quarter    Price   Cost   Profit  Days  Sales   Profit  Grill min   Profit a
                                    a plate        a day    a day      a day  grill min
    Wrap   Workhorse  £6.00  £1.45    £4.55     2  30.00  £136.50       45.0      £3.03
    Shish  Star       £9.00  £2.50    £6.50     1  20.00  £130.00      100.0      £1.30
    Salad  Dog        £4.00  £1.00    £3.00     2   1.50    £4.50        0.0          -

    2 open days, 2026-11-06 to 2026-11-07. Popular from 12.02 a day, and profitable from £5.27 a plate.
    Not on the menu on any of those days: Quail.
    """
  in_shop(weekend_shop, () => {
    expect run_command("shop --table --currency £") == printed(expected)
  })
}

test "the chart names its quarters, and says where they divide" with scenarios {
  in_shop(weekend_shop, () => {
    picture = run_command("shop --currency £").stdout
    expect picture.starts_with("<svg ") and picture.ends_with("</svg>\n")
    for words in [
      "Stars",
      "Workhorses",
      "Puzzles",
      "Dogs",
      "profitable from £5.27",
      "popular from 12.02 a day",
    ] {
      expect picture.contains(">{words}</text>")
    }
  })
}

test "different amounts of one ingredient add up" with scenarios {
  expected = """
    {headings}
    Wrap   Workhorse   6.00  1.40     4.60     2  20.00   92.00       40.0       2.30
    Shish  Puzzle      9.00  3.00     6.00     2  10.00   60.00       50.0       1.20

    2 open days, 2027-01-04 to 2027-01-05. Popular from 10.50 a day, and profitable from 5.07 a plate.
    """
  in_shop(two_dishes, () => {
    write_recipes(["Shish,,Lamb,100 g", "Shish,,Lamb,150 g", "Wrap,,Lamb,100 g", "Wrap,,Bread,1"])
    expect run_command(". --table") == printed(expected)
  })
}

test "new prices move a dish only if they take it across the line" with scenarios {
  // The line is at 5.27.
  in_shop(weekend_shop, () => {
    expect moves_with_lamb_at("14.92") == ["3.03 3.93", "1.30 5.27"]
    expect moves_with_lamb_at("14.96") == ["3.03 3.93", "5.26 Workhorse"]
    expect moves_with_lamb_at("4.32") == ["3.03 5.26", "1.30 7.92"]
    expect moves_with_lamb_at("4.24") == ["5.27 Star", "1.30 7.94"]
  })
}
