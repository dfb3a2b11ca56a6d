// Puts the sheets together into a verdict on each dish.
import time { Date }
import ./fraction { Fraction }
import ./kitchen
import ./menu
import ./money { Currency }
import ./quarters { Lines, Point, Quarter }
import ./sales { Tally }
import ./sheet { Sheet }

pub data Sheets {
  menu: Sheet,
  recipes: Sheet,
  prices: Sheet,
  sales: Sheet,
  available: Sheet,
  new_prices: Sheet?,
}

// A dish that was on the menu for at least a day. Money is in coins, and `new_cost` is `cost` if
// there are no new prices.
pub data Plate {
  name: Text,
  price: Size,
  cost: Size,
  new_cost: Size,
  grill_seconds: Size,
  tally: Tally,
} where tally.days > 0

pub data Review {
  currency: Currency,
  open_days: List<Date>,
  plates: List<Plate>,   // In the menu's order. There's at least one.
  unjudged: List<Text>,  // The dishes that were never on the menu while the shop was open.
  lines: Lines,
  has_new_prices: Bool,
}

pub fn Plate.sales_per_day(self) -> Fraction {
  claim fraction.is_same(result.ratio(), fraction.Ratio { top: @tally.plates, bottom: @tally.days })

  fraction.of(@tally.plates, @tally.days)
}

pub fn Plate.profit(self) -> Int { @price - @cost }

pub fn Plate.new_profit(self) -> Int { @price - @new_cost }

pub fn Plate.point(self) -> Point { Point { sales_per_day: @sales_per_day(), profit: @profit() } }

pub fn Plate.grill_minutes_per_day(self) -> Fraction {
  @sales_per_day().times(fraction.of(@grill_seconds, 60))
}

// Returns none for a dish that doesn't use the grill.
pub fn Plate.profit_per_grill_minute(self) -> Fraction? {
  fraction.whole(@profit()).divided_by(fraction.of(@grill_seconds, 60))
}

pub fn Review.quarter_of(self, plate: Plate) -> Quarter { @lines.quarter_of(plate.point()) }

// Returns the quarter that the new prices would move a dish to, or none if it would stay. The lines
// and the sales stay as they are.
pub fn Review.move_of(self, plate: Plate) -> Quarter? {
  spec line = @lines.profitable_from
  claim (result is not none)
    == ((plate.price - plate.cost >= line) != (plate.price - plate.new_cost >= line))
  claim if result is some(to) {
    to.is_popular == @quarter_of(plate).is_popular
      and to.is_profitable == (plate.new_cost < plate.cost)
  }

  to = @lines.quarter_of(Point { ..plate.point(), profit: plate.new_profit() })
  if to == @quarter_of(plate) { none } else { to }
}

pub fn Review.describe(self, plate: Plate) -> Text {
  [
    "{@currency.show(plate.profit())} a plate",
    "{plate.sales_per_day().to_fixed(2)} sold a day",
    "{plate.grill_minutes_per_day().to_fixed(1)} grill minutes a day",
  ].join(", ")
}

pub fn Review.period(self) -> Text {
  "{@open_days.size.with_noun("open day", "open days")}, {@open_days[0]} to {@open_days[@open_days.size - 1]}"
}

pub fn of(sheets: Sheets, currency: Currency) -> Review {
  stock = kitchen.load(sheets.prices, sheets.recipes)
  offered = menu.load(sheets.menu, stock, currency)
  costs = offered.plate_costs(stock, currency)
  new_costs = if sheets.new_prices is some(changes) {
    offered.plate_costs(stock.repriced(changes), currency)
  } else {
    copy costs
  }

  sold = sales.load(sheets.sales, sheets.available, offered)

  var plates = List<Plate>(), unjudged = List<Text>()
  for at, dish in offered.dishes {
    tally = sold.tallies[at]
    if tally.days == 0 {
      unjudged.push(dish.name)
      continue
    }

    plates.push(Plate {
      name: dish.name,
      price: dish.price,
      cost: costs[at],
      new_cost: new_costs[at],
      grill_seconds: dish.grill_seconds,
      tally,
    })
  }

  lines = quarters.lines_for(plates.map(plate => plate.point()))
  Review {
    currency,
    open_days: sold.open_days,
    plates,
    unjudged,
    lines,
    has_new_prices: sheets.new_prices is not none,
  }
}
