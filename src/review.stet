// Puts the sheets together into a verdict on each dish.
import time { Date }
import ./fraction { Fraction, Ratio }
import ./kitchen
import ./menu { Dish, Menu }
import ./money { Currency }
import ./quarters { Lines, Point, Quarter }
import ./rise { Rise }
import ./sales { Tally }
import ./sheet { Name, Sheet, key_of }

pub data Sheets { menu: Sheet, recipes: Sheet, prices: Sheet, sales: Sheet, available: Sheet }

// The prices to try: no others, a file of those that change, or a percentage on every cost.
pub type NewPrices = unchanged | listed(Sheet) | risen(Rise)

// A dish that was on the menu for at least a day. Money is in coins, and `new_cost` is `cost` if
// there are no new prices.
pub data Plate {
  name: Text,
  price: Size,
  cost: Size,
  new_cost: Size,
  grill_seconds: Size,
  tally: Tally,
  section: Size = 0,
} where tally.days > 0

// Dishes that are judged against each other, in the menu's order. At least one of them was sold.
pub data Comparison { currency: Currency, plates: List<Plate>, lines: Lines }

// `dish_names` has all of a section's dishes, even those that had no day on the menu. There's no
// comparison if it sold nothing.
pub data Section { name: Name, dish_names: List<Text>, comparison: Comparison? }

pub type Judging = together(Comparison) | by_section(List<Section>)

pub data Review {
  currency: Currency,
  open_days: List<Date>,
  plates: List<Plate>,   // In the menu's order. There's at least one.
  unjudged: List<Text>,  // The dishes that were never on the menu while the shop was open.
  unused_recipes: List<Text> = [],
  suspect_days: List<Date> = [],  // Their sales may have been entered twice.
  judging: Judging,
  new_prices: NewPrices,
}

pub fn Review.has_new_prices(self) -> Bool { @new_prices is not :unchanged }

pub fn Plate.sales_per_day(self) -> Fraction {
  claim fraction.is_same(result.ratio(), Ratio { top: @tally.plates, bottom: @tally.days })

  fraction.of(@tally.plates, @tally.days)
}

pub fn Plate.profit(self) -> Int { @price - @cost }

pub fn Plate.new_profit(self) -> Int { @price - @new_cost }

// Whether a point is at this dish's plates per day on the menu, and its profit at today's prices.
pub spec fn Plate.is_at(self, point: Point) -> Bool {
  point.profit == @price - @cost and fraction.is_same(point.sales_per_day.ratio(), Ratio {
    top: @tally.plates,
    bottom: @tally.days,
  })
}

pub fn Plate.point(self) -> Point {
  claim @is_at(result)

  Point { sales_per_day: @sales_per_day(), profit: @profit() }
}

pub fn Plate.grill_minutes_per_day(self) -> Fraction {
  claim fraction.is_same(result.ratio(), Ratio {
    top: @tally.plates * @grill_seconds,
    bottom: @tally.days * 60,
  })

  @sales_per_day().times(fraction.of(@grill_seconds, 60))
}

// Returns none for a dish that doesn't use the grill.
pub fn Plate.profit_per_grill_minute(self) -> Fraction? {
  fraction.whole(@profit()).divided_by(fraction.of(@grill_seconds, 60))
}

pub fn Comparison.quarter_of(self, plate: Plate) -> Quarter {
  spec sales_per_day = Ratio { top: plate.tally.plates, bottom: plate.tally.days }
  claim result.is_popular == fraction.is_at_most(@lines.popular_from.ratio(), sales_per_day)
  claim result.is_profitable == (plate.price - plate.cost >= @lines.profitable_from)

  @lines.quarter_of(plate.point())
}

// Returns the quarter that the new prices would move a dish to, or none if it would stay. The lines
// and the sales stay as they are.
pub fn Comparison.move_of(self, plate: Plate) -> Quarter? {
  spec line = @lines.profitable_from
  claim (result is not none)
    == ((plate.price - plate.cost >= line) != (plate.price - plate.new_cost >= line))
  claim if result is some(to) {
    to.is_popular == @quarter_of(plate).is_popular
      and to.is_profitable == (plate.new_cost < plate.cost)
  }

  claim if plate.new_cost == plate.cost { result is none }

  to = @lines.quarter_of(Point { ..plate.point(), profit: plate.new_profit() })
  if to == @quarter_of(plate) { none } else { to }
}

pub data NoSuchSection { sections: List<Text> }

// Leaves out all but one section. The whole menu's plates stay, for its total and the bubbles'
// scale.
pub fn Review.keep_only(edit self, name: Str) {
  claim identical(self, Review { ..old self, judging: @judging })
  claim if succeeds {
    old @judging is :by_section(all)
      and @judging is :by_section([kept])
      and all.has(kept)
      and kept.name.key == key_of(name)
  }

  :by_section(sections) = @judging else fail NoSuchSection { sections: [] }
  key = key_of(name)
  at = sections.find_where(section => section.name.key == key)
    else fail NoSuchSection { sections: sections.map(section => section.name.text) }
  @judging = :by_section([copy sections[at]])
}

// The positions, among the first `count` dishes, of those that had a day on the menu.
spec fn judged(tallies: [Tally], count: Int) -> [Int] {
  range_list(0, count).filter(at => tallies.get(at) is some(tally) and tally.days > 0)
}

spec fn Plate.has_figures_of(self, dish: Dish, tally: Tally) -> Bool {
  @name == dish.name
    and @price == dish.price
    and @grill_seconds == dish.grill_seconds
    and @section == dish.section
    and @tally == tally
}

// Returns the plates, and the names of the dishes that had no day on the menu.
fn sort_out(
  dishes: [Dish],
  costs: [Size],
  new_costs: [Size],
  tallies: [Tally],
) -> (List<Plate>, List<Text>) {
  require costs.size == dishes.size, new_costs.size == dishes.size, tallies.size == dishes.size
  claim result.0.size == judged(tallies, dishes.size).size
  claim every nth, at in judged(tallies, dishes.size) {
    result.0[nth].has_figures_of(dishes[at], tallies[at])
      and result.0[nth].cost == costs[at]
      and result.0[nth].new_cost == new_costs[at]
  }

  claim result.1
    == range_list(0, dishes.size).filter(at => tallies[at].days == 0).map(at => dishes[at].name)

  var plates = List<Plate>(), unjudged = List<Text>()
  for at, dish in dishes {
    invariant plates.size == judged(tallies, at).size
    invariant every nth, done in judged(tallies, at) {
      plates[nth].has_figures_of(dishes[done], tallies[done])
        and plates[nth].cost == costs[done]
        and plates[nth].new_cost == new_costs[done]
    }

    tally = tallies[at]
    if tally.days == 0 {
      unjudged.push(dish.name)
      continue
    }

    plates.push(Plate {
      name: dish.name,
      price: dish.price,
      cost: costs[at],
      new_cost: new_costs[at],
      grill_seconds: dish.grill_seconds,
      tally,
      section: dish.section,
    })
  }

  (plates, unjudged)
}

fn points_of(plates: [Plate]) -> List<Point> {
  claim result.size == plates.size
  claim every at, plate in plates { plate.is_at(result[at]) }

  var points = List<Point>()
  for plate in plates { points.push(plate.point()) }
  points
}

// Whether these are the dishes that are compared, and the lines come from them alone.
spec fn Comparison.compares_just(self, plates: [Plate], currency: Currency) -> Bool {
  @currency == currency and @plates == plates and quarters.are_lines_for(@lines, points_of(@plates))
}

pub fn compare(plates: [Plate], currency: Currency) -> Comparison {
  claim result.compares_just(plates, currency)

  Comparison { currency, plates, lines: quarters.lines_for(points_of(plates)) }
}

// Whether this section compares just the plates that have its position, unless none of them sold.
pub spec fn Section.has_own_plates(
  self,
  plates: [Plate],
  position: Int,
  currency: Currency,
) -> Bool {
  own = plates.filter(plate => plate.section == position)
  match @comparison {
    some(compared) => compared.compares_just(own, currency)
    none => every plate in own { plate.tally.plates == 0 }
  }
}

pub spec fn are_sections_of(sections: [Section], plates: [Plate], currency: Currency) -> Bool {
  (every plate in plates { plate.section < sections.size })
    and every at, section in sections { section.has_own_plates(plates, at, currency) }
}

pub fn compare_section(plates: [Plate], position: Size, currency: Currency) -> Comparison? {
  own = plates.filter(plate => plate.section == position)
  if own.all(plate => plate.tally.plates == 0) { none } else { compare(own, currency) }
}

// Whether the two menus differ only in dishes that are outside this section.
pub spec fn differ_outside(before: [Plate], after: [Plate], section: Int) -> Bool {
  before.size == after.size and every at, plate in before {
    plate == after[at] or (plate.section != section and after[at].section != section)
  }
}

// Whatever happens to the prices and sales of other dishes, a section has the same dishes and
// lines, and so the same quarters and arrows.
pub proof fn a_section_ignores_the_others(
  before: [Plate],
  after: [Plate],
  section: Size,
  currency: Currency,
) {
  require differ_outside(before, after, section)
  claim compare_section(before, section, currency) == compare_section(after, section, currency)

  same_plates_in(before, after, section)
}

proof fn same_plates_in(before: [Plate], after: [Plate], section: Int) {
  require differ_outside(before, after, section)
  claim before.filter(plate => plate.section == section)
    == after.filter(plate => plate.section == section)

  if before.size > 0 {
    same_plates_in(before[..before.size - 1], after[..after.size - 1], section)
  }
}

fn sections_of(offered: Menu, plates: [Plate], currency: Currency) -> List<Section> {
  claim result.size == offered.sections.size
  claim every at, section in result {
    section.name == offered.sections[at] and section.has_own_plates(plates, at, currency)
  }

  var sections = List<Section>()
  for at, name in offered.sections {
    sections.push(Section {
      name,
      dish_names: offered.dishes.filter(dish => dish.section == at).map(dish => dish.name),
      comparison: compare_section(plates, at, currency),
    })
  }

  sections
}

// `by` is the menu's column of sections, if each is to be judged apart.
pub fn of(sheets: Sheets, currency: Currency, by: Str?, new_prices: NewPrices) -> Review {
  // Each dish that had a day on the menu has one plate, with its own figures. The rest are named.
  claim if succeeds {
    kitchen.load(sheets.prices, sheets.recipes) returns stock
      and menu.load(sheets.menu, stock, currency, by) returns offered
      and sales.load(sheets.sales, sheets.available, offered) returns sold
      and result.open_days == sold.open_days
      and result.suspect_days == sold.suspect_days
      and result.unjudged
        == range_list(0, offered.dishes.size)
          .filter(at => sold.tallies[at].days == 0)
          .map(at => offered.dishes[at].name)
      and result.plates.size == judged(sold.tallies, offered.dishes.size).size
      and every nth, at in judged(sold.tallies, offered.dishes.size) {
        (plate, dish) = (result.plates[nth], offered.dishes[at])
        plate.has_figures_of(dish, sold.tallies[at])
          and dish.costs(plate.cost, stock, currency.coin_value())
          and match new_prices {
            :unchanged => plate.new_cost == plate.cost
            :listed(changes) => stock.repriced(changes) returns new_stock
              and dish.costs(plate.new_cost, new_stock, currency.coin_value())
            :risen(tried) => dish.costs_after(tried, plate.new_cost, stock, currency.coin_value())
          }
      }
  }

  // A rise never makes a plate cheaper, a fall never makes one dearer, and 0 changes no cost.
  claim if succeeds and new_prices is :risen(tried) {
    every plate in result.plates { tried.goes_the_right_way(plate.cost, plate.new_cost) }
  }

  // Each plate is compared with the whole menu, or else is in one section and compared with that.
  claim if succeeds {
    match result.judging {
      :together(compared) => by is none and compared.compares_just(result.plates, currency)
      :by_section(sections) => by is not none and are_sections_of(sections, result.plates, currency)
    }
  }

  claim if succeeds {
    result.currency == currency and result.new_prices == new_prices
  }

  stock = kitchen.load(sheets.prices, sheets.recipes)
  offered = menu.load(sheets.menu, stock, currency, by)
  costs = offered.plate_costs(stock, currency)
  new_costs = match new_prices {
    :unchanged => copy costs
    :listed(changes) => offered.plate_costs(stock.repriced(changes), currency)
    :risen(tried) => offered.plate_costs_after(tried, stock, currency)
  }

  sold = sales.load(sheets.sales, sheets.available, offered)
  (plates, unjudged) = sort_out(offered.dishes, costs, new_costs, sold.tallies)
  judging: Judging = if by is none {
    :together(compare(plates, currency))
  } else {
    :by_section(sections_of(offered, plates, currency))
  }

  Review {
    currency,
    open_days: sold.open_days,
    plates,
    unjudged,
    unused_recipes: offered.unused_recipes(stock),
    suspect_days: sold.suspect_days,
    judging,
    new_prices,
  }
}
