// The notes about the whole menu: dishes that aren't judged, unused recipes and days entered twice.
import server/scenarios { run_command, write_file }
import /src/helpers/output { headings, new_price_headings, printed }
import /src/helpers/shops { add_rows, two_dishes, weekend_shop, write_recipes, write_sales }
import /src/main { in_shop }

// Writes the first days of January, from the last to the first, and then all of them again.
fn write_days_twice(count: Int) {
  var rows = ""
  for day in reverse 1..count + 1 { rows.add("2027-01-0{day},Shish,5\n2027-01-0{day},Wrap,10\n") }

  write_sales(rows.repeat(2))
}

test "a dish that was never on the menu is noted, and isn't called a dog" with scenarios {
  in_shop(weekend_shop, () => {
    picture = run_command("shop").stdout
    expect picture.contains(">Quail</text>") and not picture.contains("<title>Quail")
  })
}

test "a misspelled recipe is pointed out, since a dish is costed without it" with scenarios {
  in_shop(weekend_shop, () => {
    write_file(
      "shop/recipes.csv",
      "recipe,makes,ingredient,amount\nShish,,lamb,250 g\nWarp,,shish,1/2\nWrap,,pita,1",
    )
    expect run_command("shop").stdout.contains(">Warp</text>")
    expect run_command("shop --table").stdout.lines().last()
      == "Recipes that nothing uses: Warp. If one is misspelled, a dish costs more than is shown."
  })
}

test "a misspelling at the end of a long name is pointed out too" with scenarios {
  in_shop(weekend_shop, () => {
    slip = "Lamb shish with rice and salad (lagre)"
    write_file(
      "shop/recipes.csv",
      "recipe,makes,ingredient,amount\nShish,,lamb,250 g\n{slip},,shish,2\nWrap,,pita,1",
    )
    expect run_command("shop").stdout.contains(">{slip}</text>")
  })
}

test "a day that's entered twice adds up, with a warning" with scenarios {
  sales = """
    2027-01-04,Shish,10
    2027-01-04,Wrap,20
    2027-01-05,Shish,5
    2027-01-05,Shish,5
    2027-01-05,Wrap,20
    2027-01-04,SHISH,10
    2027-01-04,Wrap,20
    """
  expected = """
    {headings}
    Wrap   Workhorse   6.00  1.40     4.60     2  30.00  138.00       60.0       2.30
    Shish  Puzzle      9.00  2.40     6.60     2  15.00   99.00       75.0       1.32

    2 open days, 2027-01-04 to 2027-01-05. Popular from 15.75 a day, and profitable from 5.27 a plate.
    Sales that may be entered twice: 2027-01-04.
    """
  in_shop(two_dishes, () => {
    expect not run_command(".").stdout.contains("entered twice")
    write_sales(sales)
    expect run_command(". --table") == printed(expected)
    picture = run_command(".").stdout
    expect picture.contains(">Sales that may be entered twice<")
      and picture.contains(">2027-01-04<")
  })
}

test "rows of no plates, and rows that appear three times, make no date suspect" with scenarios {
  sales = """
    2027-01-04,Shish,0
    2027-01-04,Shish,0
    2027-01-05,Shish,0
    2027-01-05,Wrap,6
    2027-01-05,Wrap,6
    2027-01-06,Shish,4
    2027-01-06,Shish,4
    2027-01-06,Shish,4
    """
  expected = """
    {headings}
    Shish  Star        9.00  2.40     6.60     3   4.00   26.40       20.0       1.32
    Wrap   Workhorse   6.00  1.40     4.60     3   4.00   18.40        8.0       2.30

    3 open days, 2027-01-04 to 2027-01-06. Popular from 2.80 a day, and profitable from 5.60 a plate.
    Sales that may be entered twice: 2027-01-05.
    """
  in_shop(two_dishes, () => {
    write_sales(sales)
    expect run_command(". --table") == printed(expected)
  })
}

test "the warning comes last, and gives the earliest seven dates" with scenarios {
  seven = "2027-01-01, 2027-01-02, 2027-01-03, 2027-01-04, 2027-01-05, 2027-01-06, 2027-01-07"
  expected = """
    {headings}
    Wrap   Workhorse   6.00  1.40     4.60     9  20.00   92.00       40.0       2.30
    Shish  Puzzle      9.00  2.40     6.60     9  10.00   66.00       50.0       1.32

    9 open days, 2027-01-01 to 2027-01-09. Popular from 10.50 a day, and profitable from 5.27 a plate.
    Recipes that nothing uses: Toast. If one is misspelled, a dish costs more than is shown.
    Sales that may be entered twice: {seven} and 2 more.
    """
  in_shop(two_dishes, () => {
    write_recipes(["Shish,,Lamb,200 g", "Wrap,,Lamb,100 g", "Wrap,,Bread,1", "Toast,,Bread,1"])
    write_days_twice(9)
    expect run_command(". --table") == printed(expected)
    expect run_command(".").stdout.contains(">{seven} and 2 more<")
    write_days_twice(8)
    expect run_command(". --table").stdout.ends_with(": {seven} and 1 more.\n")
    write_days_twice(7)
    expect run_command(". --table").stdout.ends_with(": {seven}.\n")
  })
}

test "the table gives the rise, and then every other note in its order" with scenarios {
  expected = """
    {new_price_headings}
    Wrap   Workhorse   6.00  1.40     4.60     2  30.00  138.00       60.0       2.30        4.46
    Shish  Puzzle      9.00  2.40     6.60     2  15.00   99.00       75.0       1.32        6.36

    2 open days, 2027-01-04 to 2027-01-05. Popular from 15.75 a day, and profitable from 5.27 a plate.
    New prices: every cost up 10%.
    Not on the menu on any of those days: Roll.
    Recipes that nothing uses: Toast. If one is misspelled, a dish costs more than is shown.
    Sales that may be entered twice: 2027-01-05.
    """
  in_shop(two_dishes, () => {
    add_rows("menu.csv", "Roll,1.00,0\n")
    add_rows("recipes.csv", "Roll,,Bread,1\nToast,,Bread,2\n")
    add_rows("sales.csv", "2027-01-05,Wrap,20\n2027-01-05,Shish,10\n")
    expect run_command(". --table --rise 10") == printed(expected)
  })
}
