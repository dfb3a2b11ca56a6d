// The two lines that divide the chart, and the quarter that they put a dish in.
import ./fraction { Fraction, Ratio, is_at_most, is_same, product_of, quotient_of, sum_of }

pub table Quarter | title: Str  | is_popular: Bool | is_profitable: Bool {
  star            | "Star"      | true             | true
  workhorse       | "Workhorse" | true             | false
  puzzle          | "Puzzle"    | false            | true
  dog             | "Dog"       | false            | false
}

// `profit` is for one plate, in coins.
pub data Point { sales_per_day: Fraction, profit: Int }

// A dish that's exactly on a line gets the benefit of it.
pub data Lines { popular_from: Fraction, profitable_from: Int } where profitable_from >= 1

const popular_percent_of_average = 70

// The plates sold on a day with every dish on.
pub spec fn total_sales(points: [Point]) -> Ratio {
  claim result.bottom > 0

  last = points.last() else return Ratio { top: 0, bottom: 1 }
  sum_of(total_sales(points[..points.size - 1]), last.sales_per_day.ratio())
}

// The profit on such a day.
pub spec fn total_profit(points: [Point]) -> Ratio {
  claim result.bottom > 0

  last = points.last() else return Ratio { top: 0, bottom: 1 }
  sum_of(
    total_profit(points[..points.size - 1]),
    product_of(last.sales_per_day.ratio(), Ratio { top: last.profit, bottom: 1 }),
  )
}

// Whether a plate makes something, and at least as much as the average plate.
pub spec fn earns_its_share(profit: Int, points: [Point]) -> Bool {
  average = quotient_of(total_profit(points), total_sales(points))
  profit > 0 and is_at_most(average, Ratio { top: profit, bottom: 1 })
}

// Whether the lines are at 70% of the average dish's sales, and at the least profit that earns its
// share.
pub spec fn are_lines_for(lines: Lines, points: [Point]) -> Bool {
  share = Ratio { top: 70, bottom: 100 * points.size }
  total_sales(points).top > 0
    and is_same(lines.popular_from.ratio(), product_of(total_sales(points), share))
    and earns_its_share(lines.profitable_from, points)
    and not earns_its_share(lines.profitable_from - 1, points)
}

// Returns the sales and the profit of a day with every dish on.
fn totals(points: [Point]) -> (Fraction, Fraction) {
  claim is_same(result.0.ratio(), total_sales(points))
  claim is_same(result.1.ratio(), total_profit(points))

  var all_sales = fraction.whole(0), all_profit = fraction.whole(0)
  for done, point in points {
    invariant is_same(all_sales.ratio(), total_sales(points[..done]))
    invariant is_same(all_profit.ratio(), total_profit(points[..done]))

    daily_profit = point.daily_profit()
    spec rate = point.sales_per_day.ratio()
    proof fraction.sums_are_same(all_sales.ratio(), rate, total_sales(points[..done]), rate)
    proof fraction.sums_are_same(
      all_profit.ratio(),
      daily_profit.ratio(),
      total_profit(points[..done]),
      product_of(rate, Ratio { top: point.profit, bottom: 1 }),
    )
    all_sales = all_sales.plus(point.sales_per_day)
    all_profit = all_profit.plus(daily_profit)
  }

  (all_sales, all_profit)
}

// The average plate's profit is weighted by sales per day and not by total sales, so that a dish
// doesn't count for less because it was off the menu. It's rounded up to a coin, which changes no
// dish's side, since profits are whole coins.
pub fn lines_for(points: [Point]) -> Lines {
  claim are_lines_for(result, points)

  (all_sales, all_profit) = totals(points)
  average = all_profit.divided_by(all_sales) else panic("something was sold")
  average_profit = average.ceiling().to_int() else panic("an average is between two profits")
  share = fraction.of(popular_percent_of_average, 100 * points.size)
  popular_from = all_sales.times(share)

  spec exact_average = quotient_of(total_profit(points), total_sales(points))
  spec exact_share = Ratio { top: 70, bottom: 100 * points.size }
  proof fraction.quotients_are_same(
    all_profit.ratio(),
    all_sales.ratio(),
    total_profit(points),
    total_sales(points),
  )
  proof fraction.order_is_same(average.ratio(), exact_average, Ratio {
    top: average_profit,
    bottom: 1,
  })

  proof fraction.order_is_same(average.ratio(), exact_average, Ratio {
    top: average_profit - 1,
    bottom: 1,
  })

  proof fraction.products_are_same(
    all_sales.ratio(),
    share.ratio(),
    total_sales(points),
    exact_share,
  )
  Lines { popular_from, profitable_from: max(average_profit, 1) }
}

pub fn Point.daily_profit(self) -> Fraction {
  claim is_same(
    result.ratio(),
    product_of(@sales_per_day.ratio(), Ratio { top: @profit, bottom: 1 }),
  )

  @sales_per_day.times(fraction.whole(@profit))
}

pub fn Lines.quarter_of(self, point: Point) -> Quarter {
  claim result.is_popular == point.sales_per_day.is_at_least(@popular_from)
  claim result.is_profitable == (point.profit >= @profitable_from)

  // However badly the rest of the menu does, a dish that makes no money isn't praised for it.
  claim if point.profit <= 0 { result is :workhorse | :dog }

  match (point.sales_per_day.is_at_least(@popular_from), point.profit >= @profitable_from) {
    (true, true) => :star
    (true, false) => :workhorse
    (false, true) => :puzzle
    (false, false) => :dog
  }
}

// Rounding the line to a coin puts no dish on the wrong side of the exact average.
pub proof fn rounding_changes_no_side(lines: Lines, points: [Point], profit: Int) {
  require are_lines_for(lines, points)
  claim (profit >= lines.profitable_from) == earns_its_share(profit, points)
}

// The owner is never told that the best seller is unpopular.
pub proof fn best_seller_is_popular(lines: Lines, points: [Point], best: Point) {
  require are_lines_for(lines, points)
  require every point in points {
    is_at_most(point.sales_per_day.ratio(), best.sales_per_day.ratio())
  }

  claim lines.quarter_of(best).is_popular

  sales_are_at_most(points, best.sales_per_day.ratio())
  share = Ratio { top: 70, bottom: 100 * points.size }
  prove is_at_most(product_of(total_sales(points), share), best.sales_per_day.ratio())
}

// Nor that a dish which nobody bought is popular.
pub proof fn unsold_is_unpopular(lines: Lines, points: [Point], unsold: Point) {
  require are_lines_for(lines, points), unsold.sales_per_day.ratio().top == 0
  claim not lines.quarter_of(unsold).is_popular
}

// Nor that the plate which makes the most is unprofitable, if it makes anything.
pub proof fn best_earner_is_profitable(lines: Lines, points: [Point], best: Point) {
  require are_lines_for(lines, points), best.profit > 0
  require every point in points {
    point.profit <= best.profit and point.sales_per_day.ratio().top >= 0
  }

  claim lines.quarter_of(best).is_profitable

  profit_is_at_most(points, best.profit)
  prove earns_its_share(best.profit, points)
  rounding_changes_no_side(lines, points, best.profit)
}

proof fn sales_are_at_most(points: [Point], most: Ratio) {
  require most.bottom > 0
  require every point in points { is_at_most(point.sales_per_day.ratio(), most) }
  claim is_at_most(total_sales(points), Ratio { top: most.top * points.size, bottom: most.bottom })

  if points.size > 0 { sales_are_at_most(points[..points.size - 1], most) }
}

proof fn profit_is_at_most(points: [Point], most: Int) {
  require every point in points {
    point.profit <= most and point.sales_per_day.ratio().top >= 0
  }

  claim is_at_most(
    total_profit(points),
    product_of(total_sales(points), Ratio { top: most, bottom: 1 }),
  )

  if points.last() is some(last) {
    rest = points[..points.size - 1]
    profit_is_at_most(rest, most)
    one_more_dish(
      total_profit(rest),
      total_sales(rest),
      last.sales_per_day.ratio(),
      last.profit,
      most,
    )
  }
}

proof fn one_more_dish(takings: Ratio, sales: Ratio, rate: Ratio, profit: Int, most: Int) {
  require takings.bottom > 0, sales.bottom > 0, rate.bottom > 0, rate.top >= 0, profit <= most
  require is_at_most(takings, product_of(sales, Ratio { top: most, bottom: 1 }))
  claim is_at_most(
    sum_of(takings, product_of(rate, Ratio { top: profit, bottom: 1 })),
    product_of(sum_of(sales, rate), Ratio { top: most, bottom: 1 }),
  )

  prove (sales.top * most * takings.bottom - takings.top * sales.bottom)
      * (rate.bottom * rate.bottom)
    >= 0
}
