// Counts the plates that each dish sold, and the days on which it could have sold.
import time { Date }
import ./menu { Menu }
import ./sheet { Row, Sheet }

pub data Tally { plates: Size, days: Size }

// A stretch of time on the menu. It includes both ends, and either may be left open. Monday is 1.
pub data Spell { from: Date?, to: Date?, weekdays: List<Int> }

const weekday_names: List<Text> = ["mon", "tue", "wed", "thu", "fri", "sat", "sun"]

fn Spell.covers(self, day: Date) -> Bool {
  if @from is some(first) and day < first { return false }
  if @to is some(last) and day > last { return false }
  @weekdays.has(day.weekday())
}

pub fn is_on_menu(spells: [Spell], day: Date) -> Bool { spells.any(spell => spell.covers(day)) }

// A day counts once, however many spells cover it.
pub fn days_on_menu(spells: [Spell], open_days: [Date]) -> Size {
  open_days.count(day => is_on_menu(spells, day))
}

// However long the shop stays open without a dish, its sales are divided by the same number of
// days.
pub proof fn days_off_do_not_count(spells: [Spell], before: [Date], off: [Date], after: [Date]) {
  require (before + off + after).size <= Size.max_items()
  require every day in off {
    every spell in spells {
      (spell.from is some(first) and day < first)
        or (spell.to is some(last) and day > last)
        or not spell.weekdays.has(day.weekday())
    }
  }

  claim days_on_menu(spells, before + off + after) == days_on_menu(spells, before + after)
}

fn read_open_end(row: Row, column: Str) -> Date? {
  if row.cell(column).is_empty() { none } else { row.date(column) }
}

fn read_weekdays(row: Row) -> List<Int> {
  if row.cell("weekdays").is_empty() { return [1, 2, 3, 4, 5, 6, 7] }
  row.cell("weekdays").words().map(word => {
    index = weekday_names.find(word.lower_ascii())
      else fail row.bad_cell("weekdays", "blank, or days such as Fri Sat")
    index + 1
  })
}

// Returns the spells of each dish.
fn read_spells(available: Sheet, dishes: Menu) -> List<List<Spell>> {
  var spells = List.filled(dishes.dishes.size, List<Spell>())
  available.each_row(["dish", "from", "to", "weekdays"], row => {
    from = read_open_end(row, "from")
    to = read_open_end(row, "to")
    if from is some(first) and to is some(last) and last < first {
      fail row.mistake("it ends before it begins")
    }

    spells[dishes.position_of(row)].push(Spell { from, to, weekdays: read_weekdays(row) })
  })

  spells
}

// `open_days` are those that the sales mention, in order, and `tallies` has one for each dish.
pub data Sales { open_days: List<Date>, tallies: List<Tally> }

pub fn load(sales: Sheet, available: Sheet, dishes: Menu) -> Sales {
  spells = read_spells(available, dishes)
  var plates = List.filled(dishes.dishes.size, Size(0)), seen_days = Set<Date>()
  sales.each_row(["date", "dish", "plates"], row => {
    day = row.date("date")
    at = dishes.position_of(row)
    sold = row.count("plates")
    if sold > 0 and not is_on_menu(spells[at], day) {
      fail row.mistake(
        "{dishes.dishes[at].name} was sold on {day}, but {available.file} doesn't have it on the menu then"
      )
    }

    plates[at] = Size.of(plates[at] + sold) else fail row.mistake("that's too many plates to count")
    _ = seen_days.add(day)
  })

  if plates.all(sold => sold == 0) {
    fail sheet.Mistake { message: "{sales.file}: nothing was sold" }
  }

  open_days = seen_days.keys().sorted()
  tallies = List.filled_by(plates.size, at => Tally {
    plates: plates[at],
    days: days_on_menu(spells[at], open_days),
  })

  Sales { open_days, tallies }
}
