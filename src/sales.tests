import ./kitchen
import ./money { Currency }

// Returns "plates/days" for Doner and then Kofte.
fn tallied(sales: Str, available: Str) -> Text {
  {
    stock = kitchen.load(
      Sheet { file: "prices.csv", text: "ingredient,pack,price\nDoner,1,1\nKofte,1,1" },
      Sheet { file: "recipes.csv", text: "recipe,makes,ingredient,amount" },
    )
    dishes = menu.load(
      Sheet { file: "menu.csv", text: "dish,price,grill_seconds\nDoner,5,0\nKofte,5,0" },
      stock,
      Currency {},
    )
    loaded = load(
      Sheet { file: "sales.csv", text: "date,dish,plates\n{sales}" },
      Sheet { file: "available.csv", text: "dish,from,to,weekdays\nDoner,,,\n{available}" },
      dishes,
    )
    loaded.tallies.map(tally => "{tally.plates}/{tally.days}").join(" ")
  } catch e {
    e.message
  }
}

// Thursday to Tuesday, out of order. The shop was shut on Monday the 9th.
const week = """
  2026-11-10,Doner,10
  2026-11-05,Doner,10
  2026-11-06,Doner,10
  2026-11-07,Doner,10
  2026-11-07,Kofte,4
  2026-11-08,Doner,0
  2026-11-07,Kofte,2
  """

test "a dish's days are those when the shop was open and it was on the menu" {
  expect tallied(week, "Kofte,,,") == "40/5 6/5"
  expect tallied(week, "Kofte,2026-11-07,2026-11-07,") == "40/5 6/1"
  expect tallied(week, "Kofte,2026-11-07,,") == "40/5 6/3"
  expect tallied(week, "Kofte,,2026-11-08,") == "40/5 6/4"
  expect tallied(week, "Kofte,,,Fri SAT mon") == "40/5 6/2"
  expect tallied(week, "Kofte,1900-01-01,9999-12-31,") == "40/5 6/5"
}

test "spells that overlap count each day once" {
  expect tallied(week, "Kofte,2026-11-06,2026-11-07,\nKofte,2026-11-07,2026-11-08,") == "40/5 6/3"
}

test "a till may list a dish with no plates on a day off" {
  expect tallied("2026-11-05,Doner,1\n2026-11-05,Kofte,0", "") == "1/1 0/0"
}

test "mistakes in the sales and the days are pointed out" {
  expect tallied(week, "Kofte,,,Sun")
    == "sales.csv, line 6: Kofte was sold on 2026-11-07, but available.csv doesn't have it on the menu then"
  expect tallied("2026-11-05,Adana,1", "") == "sales.csv, line 2: Adana isn't on the menu"
  expect tallied("2026-02-30,Doner,1", "")
    == `sales.csv, line 2: date should be a date such as 2026-11-30, but it's "2026-02-30"`
  expect tallied("2026-11-05,Doner,{1 << 56}\n".repeat(2), "")
    == "sales.csv, line 3: that's too many plates to count"
  expect tallied("2026-11-05,Doner,0", "") == "sales.csv: nothing was sold"
  expect tallied(week, "Kofte,2026-11-08,2026-11-07,")
    == "available.csv, line 3: it ends before it begins"
  expect tallied(week, "Kofte,,,Mon-Fri")
    == `available.csv, line 3: weekdays should be blank, or days such as Fri Sat, but it's "Mon-Fri"`
}
