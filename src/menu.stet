// The dishes on the menu, with what each sells for and costs.
import big
import ./costing
import ./fraction { Fraction, Ratio }
import ./kitchen { Kitchen }
import ./money { Currency }
import ./rise { Rise }
import ./sheet { Name, Place, Row, Sheet, key_of }

pub data Dish {
  name: Text,
  place: Place,
  item: Size,   // Its position in the kitchen.
  price: Size,  // In coins.
  grill_seconds: Size,
  section: Size,  // Its position among the menu's sections, if there are any.
}

// `positions` finds a dish by the key of its name. `sections` are as their first rows have them.
pub type Menu {
  pub readonly dishes: List<Dish>,
  pub readonly sections: List<Name>,
  positions: Map<Text, Size>,
}
  claim every key, at in @positions { at < @dishes.size and key_of(@dishes[at].name) == key }

// `by` is the column that gives each dish's section. Without one there are no sections.
pub fn load(menu: Sheet, stock: Kitchen, currency: Currency, by: Str? = none) -> Menu {
  // A dish is costed as one piece of what has its name in the kitchen.
  claim if succeeds {
    every dish in result.dishes { stock.knows(key_of(dish.name), dish.item, :count) }
  }

  claim if succeeds and by is not none {
    every dish in result.dishes { dish.section < result.sections.size }
  }

  var columns: List<Str> = ["dish", "price", "grill_seconds"]
  if by is some(column) { columns.push(column) }

  var dishes = List<Dish>(), sections = List<Name>(), positions = Map<Text, Size>()
  menu.each_row(columns, row => {
    name = row.name("dish")
    if positions.has(name.key) { fail row.mistake("{name.text} is already on the menu") }
    positions[name.key] = dishes.size
    dishes.push(Dish {
      name: name.text,
      place: row.place(),
      item: stock.find(name, :count, row.place()),
      price: read_price(row, currency),
      grill_seconds: row.count("grill_seconds"),
      section: if by is some(column) { find_or_add(edit sections, row.name(column)) } else { 0 },
    })
  })

  Menu { dishes, sections, positions }
}

fn find_or_add(edit sections: List<Name>, take name: Name) -> Size {
  claim result < sections.size and sections.size >= old sections.size

  if sections.find_where(section => section.key == name.key) is some(at) { return at }
  sections.push(name)
  sections.size - 1
}

fn read_price(row: Row, currency: Currency) -> Size {
  exact =
    row.number("price").divided_by(currency.coin_value()) else panic("a coin is worth something")
  coins = to_size(exact.nearest()) else fail row.bad_cell("price", "smaller")
  if fraction.whole(coins) != exact {
    fail row.bad_cell("price", "a multiple of the smallest coin, {currency.show(1)}")
  }

  coins
}

fn to_size(number: big.Integer) -> Size? { Size.of(try number.to_int()) }

// The exact cost of a plate of this dish, in coins.
pub spec fn Dish.exact_cost(self, stock: Kitchen, coin: Fraction) -> Ratio {
  fraction.quotient_of(costing.exact_cost(stock.items, @item), coin.ratio())
}

// Whether `coins` is that cost, rounded once.
pub spec fn Dish.costs(self, coins: Int, stock: Kitchen, coin: Fraction) -> Bool {
  fraction.is_nearest(coins, @exact_cost(stock, coin))
}

// Whether `coins` is that cost plus a percentage of it, rounded once.
pub spec fn Dish.costs_after(
  self,
  tried: Rise,
  coins: Int,
  stock: Kitchen,
  coin: Fraction,
) -> Bool {
  fraction.is_nearest(coins, fraction.product_of(@exact_cost(stock, coin), tried.exact_factor()))
}

// Returns `factor` times what a plate of each dish costs, in coins.
pub fn Menu.plate_costs(
  self,
  stock: Kitchen,
  currency: Currency,
  factor: Fraction = fraction.whole(1),
) -> List<Size> {
  claim if succeeds { result.size == @dishes.size }
  claim if succeeds {
    every at, dish in @dishes {
      fraction.is_nearest(
        result[at],
        fraction.product_of(dish.exact_cost(stock, currency.coin_value()), factor.ratio()),
      )
    }
  }

  costs = costing.costs_in_coins(stock.items, currency.coin_value(), factor)
  @dishes.map(
    dish => to_size(costs[dish.item])
      else fail dish.place.mistake("{dish.name} costs too much to count")
  )
}

// Returns what a plate of each dish would cost after a rise, in coins.
pub fn Menu.plate_costs_after(self, tried: Rise, stock: Kitchen, currency: Currency) -> List<Size> {
  spec coin = currency.coin_value()
  claim if succeeds { result.size == @dishes.size }
  claim if succeeds {
    every at, dish in @dishes { dish.costs_after(tried, result[at], stock, coin) }
  }

  // A rise never makes a plate cheaper than it is today, nor a fall dearer.
  claim if succeeds {
    every at, dish in @dishes {
      every cost: Size {
        if dish.costs(cost, stock, coin) { tried.goes_the_right_way(cost, result[at]) }
      }
    }
  }

  factor = tried.factor()
  risen = @plate_costs(stock, currency, factor)
  prove every at, dish in @dishes { dish.costs_after(tried, risen[at], stock, coin) } by {
    spec exact = dish.exact_cost(stock, coin)
    fraction.nearest_product_is_same(risen[at], exact, factor.ratio(), tried.exact_factor())
  }

  prove every at, dish in @dishes {
    every cost: Size {
      if dish.costs(cost, stock, coin) { tried.goes_the_right_way(cost, risen[at]) }
    }
  } by {
    tried.rounding_keeps_the_direction(dish.exact_cost(stock, coin), cost, risen[at])
  }

  risen
}

// Returns the recipes that are neither on the menu nor in another recipe. A line whose recipe is
// misspelled makes one of these, and its cost is missing from the dish that it was meant for.
pub fn Menu.unused_recipes(self, stock: Kitchen) -> List<Text> {
  stock.outermost.filter(name => not @positions.has(name.key)).map(name => name.text)
}

// Returns the position of the dish that a row of another sheet names.
pub fn Menu.position_of(self, row: Row) -> Size {
  claim if succeeds {
    result < @dishes.size and key_of(@dishes[result].name) == key_of(row.cell("dish"))
  }

  name = row.name("dish")
  @positions.get(name.key) else fail row.mistake("{name.text} isn't on the menu")
}
