// A mistake in a file is pointed out, and never charted.
import server/scenarios { CommandResult, read_file, run_command, write_file }
import /src/helpers/output { stopped }
import /src/helpers/shops { add_rows, two_dishes, weekend_shop, write_recipes }
import /src/main { in_shop }

// Whether this byte is in a cell that has a digit, where a slip may make another valid figure.
fn is_in_figure(contents: [u8], at: Size) -> Bool {
  start = contents[..at].find_last_where(byte => byte is ',' | '\n') else 0
  size = contents[at..].find_where(byte => byte is ',' | '\n') else contents.size - at
  size > 0 and contents[start..at + size].any(byte => byte.is_digit())
}

fn is_pointed_out_or_harmless(ran: CommandResult, intact: CommandResult) -> Bool {
  if ran.stdout.is_empty() { return ran.exit_code == 1 and ran.stderr.contains(".csv") }
  ran.stdout.contains("Recipes that nothing uses") or ran.stdout.equals_no_case_ascii(intact.stdout)
}

test "a mistake in a file stops the command before it writes anything" with scenarios {
  in_shop(weekend_shop, () => {
    write_file("shop/sales.csv", "date,dish,plates\n2026-11-06,Warp,25")
    expect run_command("shop -o saved") == stopped(1, "sales.csv, line 2: Warp isn't on the menu")
    expect read_file("saved") is none
  })
}

test "a new price that has run into the headings isn't lost" with scenarios {
  in_shop(weekend_shop, () => {
    write_file("dear.csv", "ingredient,pack,price,Lamb,1 kg,15")
    expect run_command("shop --new-prices dear.csv") == stopped(1, "dear.csv: it lists no prices")
  })
}

test "a line of a recipe that's entered twice isn't costed twice" with scenarios {
  in_shop(two_dishes, () => {
    write_recipes(["Shish,,Lamb,200 g", "Wrap,,Lamb,100 g", "Wrap,,Bread,1", "SHISH,,lamb,0.2 kg"])
    expect run_command(". --table")
      == stopped(1, "recipes.csv, line 5: SHISH already has this amount of lamb, on line 2")
  })
}

test "two sauces that are each made with the other are a mistake" with scenarios {
  in_shop(two_dishes, () => {
    add_rows("recipes.csv", "Wrap,,Dip,20 g\nDip,500 g,Paste,100 g\nPaste,300 g,Dip,50 g\n")
    ran = run_command(". --table")
    expect ran.exit_code == 1 and ran.stdout.is_empty() and ran.stderr.contains("itself")
  })
}

test "a slip in any name, heading or comma is pointed out" with scenarios {
  (path, contents) = weekend_shop[each(0..weekend_shop.size)]
  slip: u8 = each('x', ',', '\n', ' ', '"')
  in_shop(weekend_shop, () => {
    intact = run_command("shop --new-prices dear.csv")
    expect intact.exit_code == 0 and not intact.stdout.contains("Recipes that nothing uses")
    for at in 0..contents.size {
      if is_in_figure(contents, at) { continue }
      var damaged = copy contents
      damaged[at] = slip
      write_file(path, damaged)
      expect is_pointed_out_or_harmless(run_command("shop --new-prices dear.csv"), intact)
    }
  })
}

test "a file that has lost all its rows is pointed out" with scenarios {
  (path, contents) = weekend_shop[each(0..weekend_shop.size)]
  first_row = contents.cut('\n').0
  damaged = each(concat([first_row]), concat([first_row, "\n,,\n"]), contents.replace("\n", ","))
  in_shop(weekend_shop, () => {
    write_file(path, damaged)
    ran = run_command("shop --new-prices dear.csv")
    expect ran.exit_code == 1 and ran.stdout.is_empty() and ran.stderr.contains(".csv")
  })
}

// test/damaged.py checks the charts of files whose figures have changed.
test "a damaged file is charted or refused, and never crashes the command" (
  file: u8,
  position: u8,
  byte: u8?,
) with scenarios {
  (path, contents) = weekend_shop[Int(file) % weekend_shop.size]
  var damaged = copy contents
  at = Int(position) % damaged.size
  if byte is some(other) { damaged[at] = other } else { damaged.truncate(at) }
  in_shop(weekend_shop, () => {
    intact = run_command("shop --new-prices dear.csv")
    write_file(path, damaged)
    ran = run_command("shop --new-prices dear.csv")
    if damaged.utf8() is none {
      expect ran.exit_code == 2
    } else {
      expect ran.exit_code == if ran.stdout.is_empty() { 1 } else { 0 }
      if byte is not none and not is_in_figure(contents, at) {
        expect is_pointed_out_or_harmless(ran, intact)
      }
    }
  })
}
