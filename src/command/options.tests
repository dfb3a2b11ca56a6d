// The command line, and saving to a file. sections.tests and rise.tests have their own options.
import server/scenarios { CommandResult, read_file, run_command, write_file }
import /src/helpers/output { stopped }
import /src/helpers/shops { four_dishes, text_of, two_dishes, weekend_shop }
import /src/main { in_shop }

test "--out saves what would have been printed, but never over an input" with scenarios {
  in_shop(weekend_shop, () => {
    expect run_command("shop -o shop/saved") == CommandResult {}
    expect read_file("shop/saved") == run_command("shop").stdout
    expect run_command("shop -o shop/sales.csv") == stopped(2, "--out would overwrite sales.csv")
    expect run_command("shop --new-prices dear.csv -o dear.csv")
      == stopped(2, "--out would overwrite dear.csv")
    expect run_command("shop -o nowhere/saved").exit_code == 3
  })
}

test "--out leaves an input as it was, even one in the current folder" with scenarios {
  in_shop(two_dishes, () => {
    sales = text_of("sales.csv")
    expect run_command(". -o sales.csv") == stopped(2, "--out would overwrite sales.csv")
    expect text_of("sales.csv") == sales
  })
}

test "a missing file or a wrong option exits with 2" with scenarios {
  in_shop(weekend_shop, () => {
    expect run_command("cafe") == stopped(2, `"cafe/menu.csv": no such file or folder`)
    expect run_command("shop --coin 0").exit_code == 2
  })
}

test "a second file of new prices isn't taken in place of the first" with scenarios {
  in_shop(four_dishes, () => {
    write_file("meat.csv", "ingredient,pack,price\nLamb,1 kg,20.00\n")
    write_file("drinks.csv", "ingredient,pack,price\nCola,24,9.60\n")
    ran = run_command(". --table --new-prices meat.csv --new-prices drinks.csv")
    expect ran.exit_code == 2 and ran.stdout.is_empty()
    expect ran.stderr.contains("--new-prices was given twice")
  })
}

test "an option with a value is refused if it's given twice, even with the same value"
    with scenarios {
  (option, first, other) = each(
    ("--new-prices", "new.csv", "prices.csv"),
    ("--rise", "5", "8"),
    ("--by", "section", "dish"),
    ("--only", "Grill", "Drinks"),
    ("--out", "saved", "other"),
    ("--currency", "£", "$"),
    ("--coin", "0.01", "0.05"),
  )
  again = each("{option} {first}", "{option} {other}", "{option}={other}")
  in_shop(four_dishes, () => {
    command = if option == "--only" { ". --by section" } else { "." }
    ran = run_command("{command} {option} {first} --table {again}")
    expect ran.exit_code == 2 and ran.stdout.is_empty()
    expect ran.stderr.contains("{option} was given twice")
    expect read_file("saved") is none and read_file("other") is none
    expect run_command("{command} {option} {first}").exit_code == 0
  })
}

test "-o repeats --out, and a second folder is refused, but --table may be repeated"
    with scenarios {
  in_shop(four_dishes, () => {
    for rest in ["-o saved --out other", "--out saved -o other", "-o saved -o other"] {
      ran = run_command(". {rest}")
      expect ran.exit_code == 2 and ran.stderr.contains("--out was given twice")
    }

    expect run_command(". .").exit_code == 2
    expect run_command(". --table --table") == run_command(". --table")
  })
}
