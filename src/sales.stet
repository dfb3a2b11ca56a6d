// Counts the plates that each dish sold, and the days on which it could have sold.
import time { Date }
import ./menu { Menu }
import ./sheet { Place, Row, Sheet }

pub data Tally { plates: Size, days: Size }

// A stretch of time on the menu. It includes both ends, and either may be left open. Monday is 1.
pub data Spell { from: Date?, to: Date?, weekdays: List<Int> }

const weekday_names: List<Text> = ["mon", "tue", "wed", "thu", "fri", "sat", "sun"]

fn Spell.covers(self, day: Date) -> Bool {
  if @from is some(first) and day < first { return false }
  if @to is some(last) and day > last { return false }
  @weekdays.has(day.weekday())
}

// Whether a dish was on the menu that day, in README.md's words.
pub spec fn was_offered(spells: [Spell], day: Date) -> Bool {
  any spell in spells {
    (if spell.from is some(first) { first <= day })
      and (if spell.to is some(last) { day <= last })
      and spell.weekdays.has(day.weekday())
  }
}

pub fn is_on_menu(spells: [Spell], day: Date) -> Bool {
  claim result == was_offered(spells, day)

  spells.any(spell => spell.covers(day))
}

// A day counts once, however many spells cover it.
pub fn days_on_menu(spells: [Spell], open_days: [Date]) -> Size {
  claim result == open_days.count(day => was_offered(spells, day))

  open_days.count(day => is_on_menu(spells, day))
}

// However long the shop stays open without a dish, its sales are divided by the same number of
// days.
pub proof fn days_off_do_not_count(spells: [Spell], before: [Date], off: [Date], after: [Date]) {
  require (before + off + after).size <= Size.max_items()
  require every day in off {
    every spell in spells {
      (spell.from is some(first) and day < first)
        or (spell.to is some(last) and day > last)
        or not spell.weekdays.has(day.weekday())
    }
  }

  claim days_on_menu(spells, before + off + after) == days_on_menu(spells, before + after)
}

fn read_open_end(row: Row, column: Str) -> Date? {
  if row.cell(column).is_empty() { none } else { row.date(column) }
}

fn read_weekdays(row: Row) -> List<Int> {
  if row.cell("weekdays").is_empty() { return [1, 2, 3, 4, 5, 6, 7] }
  row.cell("weekdays").words().map(word => {
    index = weekday_names.find(word.lower_ascii())
      else fail row.bad_cell("weekdays", "blank, or days such as Fri Sat")
    index + 1
  })
}

// Returns the spells of each dish.
pub fn read_spells(available: Sheet, dishes: Menu) -> List<List<Spell>> {
  claim if succeeds { result.size == dishes.dishes.size }

  var spells = List.filled(dishes.dishes.size, List<Spell>())
  available.each_row(["dish", "from", "to", "weekdays"], row => {
    from = read_open_end(row, "from")
    to = read_open_end(row, "to")
    if from is some(first) and to is some(last) and last < first {
      fail row.mistake("it ends before it begins")
    }

    spells[dishes.position_of(row)].push(Spell { from, to, weekdays: read_weekdays(row) })
  })

  spells
}

// A row of the sales. `dish` is a position on the menu.
pub data Sale { day: Date, dish: Size, plates: Size, line: Int }

pub fn read_sales(
  sales: Sheet,
  available: Sheet,
  dishes: Menu,
  spells: [List<Spell>],
) -> List<Sale> {
  claim if succeeds {
    every sale in result {
      if sale.plates > 0 {
        sale.dish < spells.size and was_offered(spells[sale.dish], sale.day)
      }
    }
  }

  var rows = List<Sale>()
  sales.each_row(["date", "dish", "plates"], row => {
    day = row.date("date")
    at = dishes.position_of(row)
    sold = row.count("plates")
    if sold > 0 and not is_on_menu(spells[at], day) {
      fail row.mistake(
        "{dishes.dishes[at].name} was sold on {day}, but {available.file} doesn't have it on the menu then"
      )
    }

    rows.push(Sale { day, dish: at, plates: sold, line: row.line })
  })

  rows
}

// Whether `days` has each date of the sales exactly once, and no other.
pub spec fn are_open_days(days: [Date], rows: [Sale]) -> Bool {
  (every sale in rows { days.has(sale.day) })
    and (every day in days {
      any sale in rows { sale.day == day }
    })
    and (every i in 0..days.size {
      every j in 0..i { days[j] < days[i] }
    })
}

fn open_days_of(rows: [Sale]) -> List<Date> {
  claim are_open_days(result, rows)

  var seen = Set<Date>()
  for sale in rows { _ = seen.add(sale.day) }
  seen.keys().sorted()
}

pub spec fn plates_sold(rows: [Sale], dish: Int) -> Int {
  rows.sum(sale => if sale.dish == dish { sale.plates } else { 0 })
}

fn add_up_plates(rows: [Sale], dish_count: Size, file: Str) -> List<Size> {
  claim if succeeds { result.size == dish_count }
  claim if succeeds {
    every dish in 0..dish_count { result[dish] == plates_sold(rows, dish) }
  }

  var plates = List.filled(dish_count, Size(0))
  for sale in rows {
    plates[sale.dish] = Size.of(plates[sale.dish] + sale.plates)
      else fail Place { file, line: sale.line }.mistake("that's too many plates to count")
  }

  plates
}

spec fn times_entered(rows: [Sale], day: Date, dish: Int, plates: Int) -> Int {
  rows.count(sale => sale.day == day and sale.dish == dish and sale.plates == plates)
}

// Whether a date has rows of more than 0 plates, and each appears an even number of times.
pub spec fn is_suspect(rows: [Sale], day: Date) -> Bool {
  (any sale in rows { sale.day == day and sale.plates > 0 }) and every sale in rows {
    if sale.day == day and sale.plates > 0 {
      times_entered(rows, day, sale.dish, sale.plates) % 2 == 0
    }
  }
}

// If the rows of a day that sold anything are entered a second time, in any order and among any
// others, that day is suspect.
pub proof fn a_day_entered_twice_is_suspect(
  first: [Sale],
  second: [Sale],
  rows: [Sale],
  day: Date,
) {
  require is_permutation(rows, first + second)
  require any sale in first { sale.day == day and sale.plates > 0 }
  require every sale in rows {
    times_entered(first, day, sale.dish, sale.plates)
      == times_entered(second, day, sale.dish, sale.plates)
  }

  claim is_suspect(rows, day)
}

fn suspect_days_of(rows: [Sale], open_days: [Date]) -> List<Date> {
  claim result == open_days.filter(day => is_suspect(rows, day))

  // A row joins `unpaired` when it's seen, and leaves when it's seen again.
  var selling = Set<Date>(), unpaired = Set<(Date, Size, Size)>()
  for at, sale in rows {
    invariant every day: Date {
      selling.has(day) == any done in rows[..at] { done.day == day and done.plates > 0 }
    }

    invariant every day: Date, dish: Size, plates: Size {
      unpaired.has((day, dish, plates))
        == (plates > 0 and times_entered(rows[..at], day, dish, plates) % 2 == 1)
    }

    if sale.plates == 0 { continue }
    selling.add(sale.day)
    entry = (sale.day, sale.dish, sale.plates)
    if not unpaired.add(entry) { unpaired.swap_remove(entry) }
  }

  uneven = Set.of(unpaired.keys().map(entry => entry.0))
  prove every entry in unpaired {
    any sale in rows {
      sale.day == entry.0 and sale.dish == entry.1 and sale.plates == entry.2
    }
  }

  prove every entry in unpaired { not is_suspect(rows, entry.0) }
  prove every sale in rows {
    if unpaired.has((sale.day, sale.dish, sale.plates)) { uneven.has(sale.day) }
  }

  prove every day: Date {
    is_suspect(rows, day) == (selling.has(day) and not uneven.has(day))
  }

  open_days.filter(day => selling.has(day) and not uneven.has(day))
}

// `open_days` are those that the sales mention, in order, and `suspect_days` are those of them that
// may have been entered twice. `tallies` has one for each dish.
pub data Sales { open_days: List<Date>, suspect_days: List<Date>, tallies: List<Tally> }

pub fn load(sales: Sheet, available: Sheet, dishes: Menu) -> Sales {
  claim if succeeds { result.tallies.size == dishes.dishes.size }
  claim if succeeds {
    read_spells(available, dishes) returns spells
      and read_sales(sales, available, dishes, spells) returns rows
      and are_open_days(result.open_days, rows)
      and result.suspect_days == result.open_days.filter(day => is_suspect(rows, day))
      and every at, tally in result.tallies {
        tally.plates == plates_sold(rows, at)
          and tally.days == result.open_days.count(day => was_offered(spells[at], day))
      }
  }

  // A dish with no days isn't judged, so that mustn't lose any of its sales.
  claim if succeeds {
    every tally in result.tallies { tally.plates == 0 or tally.days > 0 }
  }

  spells = read_spells(available, dishes)
  rows = read_sales(sales, available, dishes, spells)
  plates = add_up_plates(rows, spells.size, sales.file)
  if plates.all(sold => sold == 0) {
    fail sheet.Mistake { message: "{sales.file}: nothing was sold" }
  }

  open_days = open_days_of(rows)
  tallies = List.filled_by(plates.size, at => Tally {
    plates: plates[at],
    days: days_on_menu(spells[at], open_days),
  })

  Sales { open_days, suspect_days: suspect_days_of(rows, open_days), tallies }
}
