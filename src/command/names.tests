// Different ways to type one name.
import shlex
import unicode
import server/scenarios { run_command, write_file }
import /src/helpers/output { headings, printed, stopped }
import /src/helpers/reading { groups }
import /src/helpers/shops { add_rows, four_dishes, rename, retype, text_of, two_dishes }
import /src/helpers/spacing { Spaces }
import /src/main { in_shop }

// Gives two words to a dish, an ingredient, both sections and their heading. The shish gets some
// bread, so that its recipe has two lines to spell it on.
fn lengthen_names() {
  rename("Lamb", "Lamb leg")
  rename("Shish", "Lamb shish")
  add_rows("recipes.csv", "Lamb shish,,Bread,1\n")
  menu = """
    dish,price,grill_seconds,Menu part
    Lamb shish,9.00,300,Hot grill
    Wrap,6.00,120,Hot grill
    Cola,1.50,0,Cold drinks
    Ayran,2.00,0,Cold drinks

    """
  write_file("menu.csv", menu)
}

// Types a cell or an option with other spaces around it, and between its words if it's a name.
fn respaced(cell: Str, edit spaces: Spaces) -> Text {
  var typed = spaces.next_run()
  for letter in cell.chars {
    run = if letter == ' ' and not cell[0].is_digit() { spaces.next_run() } else { "" }
    if run.is_empty() { typed.push_char(letter) } else { typed.add(run) }
  }

  typed + spaces.next_run()
}

// Returns the words of the table, and where each bubble and arrow is. A tab is printed as U+FFFD.
fn verdict_of(options: [Text]) -> List<Text> {
  command = ". --new-prices new.csv {shlex.join(options)}"
  (table, picture) = (run_command("{command} --table"), run_command(command).stdout)
  expect table.exit_code == 0
  shapes = groups(picture, "dish") + groups(picture, "arrow")
  unicode.words("{table.stdout} {shapes.join(" ")}".replace("\u{fffd}", " "))
    .map(word => Text(word))
}

test "a Turkish name matches its capitals, and an Arabic one keeps to its column" with scenarios {
  expected = """
    Dish      Quarter    Price  Cost   Profit  Days  Sales  Profit  Grill min   Profit a
                                      a plate        a day   a day      a day  grill min
    \u{200e}شاورما\u{200e}    Workhorse   6.00  1.40     4.60     2  20.00   92.00       40.0       2.30
    İskender  Puzzle      9.00  2.40     6.60     2  10.00   66.00       50.0       1.32

    2 open days, 2027-01-04 to 2027-01-05. Popular from 10.50 a day, and profitable from 5.27 a plate.
    """
  in_shop(two_dishes, () => {
    rename("Wrap", "شاورما")
    retype("menu.csv", "Shish", "İskender")
    retype("recipes.csv", "Shish", "iskender")
    retype("available.csv", "Shish", "İSKENDER")
    rename("Shish", "ISKENDER")
    expect run_command(". --table") == printed(expected)
  })
}

test "a doubled space makes no new section, and doesn't matter to --by or --only" with scenarios {
  expected = """
    2 open days, 2027-01-04 to 2027-01-05.

    Section: Cold drinks
    {headings}
    Cola   Workhorse   1.50  0.50     1.00     2  60.00   60.00        0.0          -
    Ayran  Puzzle      2.00  0.60     1.40     2  20.00   28.00        0.0          -
    Popular from 28.00 a day, and profitable from 1.10 a plate.
    Per open day: 88.00 profit, 0.0 grill minutes.

    Whole menu per open day: 244.00 profit, 90.0 grill minutes.
    """
  in_shop(four_dishes, () => {
    lengthen_names()
    command = ". --table --by 'menu  part' --only 'cold   drinks'"
    retype("menu.csv", "2.00,0,Cold drinks", "2.00,0,Cold  drinks")
    expect run_command(command) == printed(expected)

    // A section is spelled as its first row has it.
    retype("menu.csv", "Cold drinks", "Cold    drinks")
    expect run_command(command) == printed(expected.replace("Cold drinks", "Cold    drinks"))
  })
}

test "doubled spaces, tabs and no-break spaces lose no cost, sale or new price" with scenarios {
  expected = """
    Dish        Quarter    Price  Cost   Profit  Days  Sales  Profit  Grill min   Profit a  New profit  Moves to
                                        a plate        a day   a day      a day  grill min     a plate
    Wrap        Star        6.00  1.40     4.60     2  20.00   92.00       40.0       2.30        3.80
    Lamb shish  Puzzle      9.00  2.60     6.40     2  10.00   64.00       50.0       1.28        4.80
    Cola        Workhorse   1.50  0.50     1.00     2  60.00   60.00        0.0          -        1.00
    Ayran       Workhorse   2.00  0.60     1.40     2  20.00   28.00        0.0          -        1.40

    2 open days, 2027-01-04 to 2027-01-05. Popular from 19.25 a day, and profitable from 2.22 a plate.
    """
  in_shop(four_dishes, () => {
    lengthen_names()
    retype("recipes.csv", "Lamb shish", "Lamb  shish")
    retype("recipes.csv", "Wrap,,Lamb leg", "Wrap,,Lamb\u{a0}leg")
    retype("sales.csv", "05,Lamb shish", "05,Lamb\tshish")
    retype("available.csv", "Lamb shish", "LAMB   SHISH")
    write_file("new.csv", "ingredient,pack,price\nLamb  leg,1 kg,20.00\n")
    expect run_command(". --table --new-prices new.csv") == printed(expected)
  })
}

test "two menu rows that differ only in their spaces are one dish listed twice" with scenarios {
  in_shop(four_dishes, () => {
    lengthen_names()
    retype("menu.csv", "Wrap", "Lamb  shish,8.00,300,Hot grill\nWrap")
    add_rows("recipes.csv", "Lamb  shish,,Lamb leg,150 g\n")
    expect run_command(". --table")
      == stopped(1, "menu.csv, line 3: Lamb  shish is already on the menu")
  })
}

test "spaces between a name's words, or around a cell, change no figure or quarter" (drawn: Spaces)
    with scenarios {
  in_shop(four_dishes, () => {
    lengthen_names()
    var spaces = drawn
    whole = verdict_of([])
    divided = verdict_of(["--by", "Menu part"])
    alone = verdict_of(["--by", "Menu part", "--only", "Hot grill"])
    for (path, _) in four_dishes {
      rows = text_of(path).lines().map(row => {
        row.split(',').map(cell => respaced(cell, edit spaces)).join(",")
      })

      write_file(path, rows.join("\n"))
    }

    (by, only) = (respaced("Menu part", edit spaces), respaced("Hot grill", edit spaces))
    expect verdict_of([]) == whole
    expect verdict_of(["--by", by]) == divided
    expect verdict_of(["--by", by, "--only", only]) == alone
  })
}
