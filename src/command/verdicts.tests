// Each dish's figures and quarter, at today's prices and at new ones.
import server/scenarios { run_command, write_file }
import /src/helpers/output { headings, printed }
import /src/helpers/shops { add_rows, retype, two_dishes, weekend_shop, write_recipes, write_sales }
import /src/main { in_shop }

// Returns the last two words of the rows for the wrap and the shish.
fn moves_with_lamb_at(price: Str) -> List<Text> {
  write_file("new.csv", "ingredient,pack,price\nLamb,1 kg,{price}")
  rows = run_command("shop --table --new-prices new.csv").stdout.lines()[2..4].map(row => Text(row))
  rows.map(row => row.words().list().last_items(2).join(" "))
}

test "the table has each dish's figures, with the best earner first" with scenarios {
  expected = """
    Dish   Quarter    Price   Cost   Profit  Days  Sales   Profit  Grill min   Profit a
                                    a plate        a day    a day      a day  grill min
    Wrap   Workhorse  £6.00  £1.45    £4.55     2  30.00  £136.50       45.0      £3.03
    Shish  Star       £9.00  £2.50    £6.50     1  20.00  £130.00      100.0      £1.30
    Salad  Dog        £4.00  £1.00    £3.00     2   1.50    £4.50        0.0          -

    2 open days, 2026-11-06 to 2026-11-07. Popular from 12.02 a day, and profitable from £5.27 a plate.
    Not on the menu on any of those days: Quail.
    """
  in_shop(weekend_shop, () => {
    expect run_command("shop --table --currency £") == printed(expected)
  })
}

test "the chart names its quarters, and says where they divide" with scenarios {
  in_shop(weekend_shop, () => {
    picture = run_command("shop --currency £").stdout
    expect picture.starts_with("<svg ") and picture.ends_with("</svg>\n")
    for words in [
      "Stars",
      "Workhorses",
      "Puzzles",
      "Dogs",
      "profitable from £5.27",
      "popular from 12.02 a day",
    ] {
      expect picture.contains(">{words}</text>")
    }
  })
}

test "different amounts of one ingredient add up" with scenarios {
  expected = """
    {headings}
    Wrap   Workhorse   6.00  1.40     4.60     2  20.00   92.00       40.0       2.30
    Shish  Puzzle      9.00  3.00     6.00     2  10.00   60.00       50.0       1.20

    2 open days, 2027-01-04 to 2027-01-05. Popular from 10.50 a day, and profitable from 5.07 a plate.
    """
  in_shop(two_dishes, () => {
    write_recipes(["Shish,,Lamb,100 g", "Shish,,Lamb,150 g", "Wrap,,Lamb,100 g", "Wrap,,Bread,1"])
    expect run_command(". --table") == printed(expected)
  })
}

test "a plate is costed through sauces within sauces, batches and other units" with scenarios {
  expected = """
    {headings}
    Wrap   Workhorse   6.00  1.50     4.50     2  20.00   90.00       40.0       2.25
    Shish  Puzzle      9.00  2.34     6.66     2  10.00   66.60       50.0       1.33

    2 open days, 2027-01-04 to 2027-01-05. Popular from 10.50 a day, and profitable from 5.22 a plate.
    """
  in_shop(two_dishes, () => {
    retype("prices.csv", "Bread,10,2.00", "Bread,12,2.50")
    add_rows("prices.csv", "Peppers,3 kg,10.00\nYogurt,1 lb,1.10\nOil,75 cl,6.00\n")
    write_recipes([
      "Wrap,,Shish,1/2",
      "Wrap,,Bread,1",
      "Wrap,,Marinade,40 g",
      "Shish,,Lamb,1.3 kg",
      "Shish,7,Marinade,250 g",
      "Marinade,0.9 kg,Yogurt,24 oz",
      "Marinade,,Paste,220 g",
      "Paste,700 g,Peppers,1 kg",
      "Paste,,Oil,50 ml",
    ])
    expect run_command(". --table") == printed(expected)
  })
}

test "a dish's days are the open ones that any of its spells covers" with scenarios {
  expected = """
    {headings}
    Shish  Star        9.00  2.40     6.60     3  12.00   79.20       60.0       1.32
    Wrap   Workhorse   6.00  1.40     4.60     5  16.00   73.60       32.0       2.30

    5 open days, 2027-01-04 to 2027-01-09. Popular from 9.80 a day, and profitable from 5.46 a plate.
    """
  in_shop(two_dishes, () => {
    retype("available.csv", "Shish,,,", "Shish,2027-01-06,2027-01-08,\nShish,,,Fri Sat")
    write_sales("2027-01-04,Wrap,20\n2027-01-04,Shish,0\n2027-01-05,Wrap,0")
    for day in 7..=9 {
      add_rows("sales.csv", "2027-01-0{day},Shish,12\n2027-01-0{day},Wrap,20\n")
    }

    expect run_command(". --table") == printed(expected)
  })
}

test "where no dish makes money, none is called profitable" with scenarios {
  expected = """
    Dish   Quarter    Price   Cost   Profit  Days  Sales   Profit  Grill min   Profit a
                                    a plate        a day    a day      a day  grill min
    Shish  Dog        £9.00  £9.00    £0.00     2  10.00    £0.00       50.0      £0.00
    Wrap   Workhorse  £4.00  £4.70   -£0.70     2  20.00  -£14.00       40.0     -£0.35

    2 open days, 2027-01-04 to 2027-01-05. Popular from 10.50 a day, and profitable from £0.01 a plate.
    """
  in_shop(two_dishes, () => {
    retype("menu.csv", "6.00", "4.00")
    retype("prices.csv", "12.00", "45.00")
    expect run_command(". --table --currency £") == printed(expected)
  })
}

test "a dish that's exactly on a line gets the benefit of it, in whole yen too" with scenarios {
  expected = """
    Dish   Quarter  Price  Cost   Profit  Days  Sales  Profit  Grill min   Profit a
                                 a plate        a day   a day      a day  grill min
    Wrap   Star      ¥800  ¥140     ¥660     1  13.00   ¥8580       26.0       ¥330
    Shish  Star      ¥900  ¥240     ¥660     1   7.00   ¥4620       35.0       ¥132

    1 open day, 2027-01-04 to 2027-01-04. Popular from 7.00 a day, and profitable from ¥660 a plate.
    """
  in_shop(two_dishes, () => {
    write_file("menu.csv", "dish,price,grill_seconds\nShish,900,300\nWrap,800,120\n")
    write_file("prices.csv", "ingredient,pack,price\nLamb,1 kg,1200\nBread,10,200\n")
    write_sales("2027-01-04,Shish,7\n2027-01-04,Wrap,13")
    expect run_command(". --table --coin 1 --currency ¥") == printed(expected)
  })
}

test "new prices move a dish only if they take it across the line" with scenarios {
  // The line is at 5.27.
  in_shop(weekend_shop, () => {
    expect moves_with_lamb_at("14.92") == ["3.03 3.93", "1.30 5.27"]
    expect moves_with_lamb_at("14.96") == ["3.03 3.93", "5.26 Workhorse"]
    expect moves_with_lamb_at("4.32") == ["3.03 5.26", "1.30 7.92"]
    expect moves_with_lamb_at("4.24") == ["5.27 Star", "1.30 7.94"]
  })
}
