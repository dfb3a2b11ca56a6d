// Cells in quotes.
import server/scenarios { read_file, run_command, write_file }
import /src/helpers/output { headings, printed, stopped }
import /src/helpers/shops { four_dishes, retype, two_dishes }
import /src/main { in_shop }

const line_break =
  `a quote isn't closed before a line break, which a cell can't hold. A stray " may be the cause`

test "a quoted cell on one line may hold commas and quotes" with scenarios {
  recipes = [
    "recipe,makes,ingredient,amount,note",
    `Shish,,Lamb,200 g,"trimmed, raw"`,
    `Wrap,,Lamb,100 g,""""`,
    `Wrap,,"Bread",1,"12"" round"`,
  ]
  expected = """
    {headings}
    Wrap   Workhorse   6.00  1.40     4.60     2  20.00   92.00       40.0       2.30
    Shish  Puzzle      9.00  2.40     6.60     2  10.00   66.00       50.0       1.32

    2 open days, 2027-01-04 to 2027-01-05. Popular from 10.50 a day, and profitable from 5.27 a plate.
    """
  in_shop(two_dishes, () => {
    write_file("recipes.csv", "{recipes.join("\r\n")}\r\n")
    expect run_command(". --table") == printed(expected)
  })
}

test "spaces beside a quoted cell are ignored, in headings too" with scenarios {
  menu = [
    ` "dish" , "price",grill_seconds,section`,
    `Shish, 9.00, 300, "Grill, hot"`,
    `"Wrap" ,6.00,120,"Grill, hot"  `,
    "Cola,1.50,0,Cold drinks",
    "Ayran,2.00,0,Cold drinks",
  ]
  expected = """
    2 open days, 2027-01-04 to 2027-01-05.

    Section: Grill, hot
    {headings}
    Wrap   Workhorse   6.00  1.40     4.60     2  20.00   92.00       40.0       2.30
    Shish  Puzzle      9.00  2.40     6.60     2  10.00   66.00       50.0       1.32
    Popular from 10.50 a day, and profitable from 5.27 a plate.
    Per open day: 158.00 profit, 90.0 grill minutes.

    Section: Cold drinks
    {headings}
    Cola   Workhorse   1.50  0.50     1.00     2  60.00   60.00        0.0          -
    Ayran  Puzzle      2.00  0.60     1.40     2  20.00   28.00        0.0          -
    Popular from 28.00 a day, and profitable from 1.10 a plate.
    Per open day: 88.00 profit, 0.0 grill minutes.

    Whole menu per open day: 246.00 profit, 90.0 grill minutes.
    """
  in_shop(four_dishes, () => {
    write_file("menu.csv", menu.join("\n"))
    retype("recipes.csv", "Bread,1", `  "Bread" , "1"`)
    retype("sales.csv", "2027-01-05,Cola,60", ` "2027-01-05", "Cola", "60" `)
    expect run_command(". --table --by section") == printed(expected)
  })
}

test "ditto marks don't swallow a line of a recipe, or a new price" with scenarios {
  in_shop(two_dishes, () => {
    write_file("new.csv", "ingredient,pack,price,from\nBread,10,2.50,\"\nLamb,1 kg,18.00,\"\n")
    expect run_command(". --table --new-prices new.csv")
      == stopped(1, "new.csv, line 2: {line_break}")

    recipes = """
      recipe,makes,ingredient,amount,note
      Shish,,Lamb,200 g,weigh raw
      Wrap,,Lamb,100 g,"
      Wrap,,Bread,1,"

      """
    write_file("recipes.csv", recipes)
    expect run_command(". --table") == stopped(1, "recipes.csv, line 3: {line_break}")
    expect run_command(". -o saved").exit_code == 1 and read_file("saved") is none
  })
}

test "after a space, a quote still has to close on its line, and end its cell" with scenarios {
  recipes = [
    "recipe,makes,ingredient,amount,note",
    "Shish,,Lamb,200 g, weigh raw",
    "Shish,,Bread,1,",
    `Wrap,,Lamb,100 g, " `,
    `Wrap,,Bread,1, " `,
  ]
  in_shop(four_dishes, () => {
    retype("menu.csv", "120, GRILL", `120, "Hot" grill`)
    expect run_command(". --table")
      == stopped(1, "menu.csv, line 4: there's text after a cell's closing quote")

    write_file("recipes.csv", recipes.join("\n"))
    expect run_command(". --table") == stopped(1, "recipes.csv, line 4: {line_break}")
  })
}
