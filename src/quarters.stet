// The two lines that divide the chart, and the quarter that they put a dish in.
import ./fraction { Fraction }

pub table Quarter | title: Str  | is_popular: Bool | is_profitable: Bool {
  star            | "Star"      | true             | true
  workhorse       | "Workhorse" | true             | false
  puzzle          | "Puzzle"    | false            | true
  dog             | "Dog"       | false            | false
}

// `profit` is for one plate, in coins.
pub data Point { sales_per_day: Fraction, profit: Int }

// A dish that's exactly on a line gets the benefit of it.
pub data Lines { popular_from: Fraction, profitable_from: Int } where profitable_from >= 1

const popular_percent_of_average = 70

// The average plate's profit is weighted by sales per day and not by total sales, so that a dish
// doesn't count for less because it was off the menu. It's rounded up to a coin, which changes no
// dish's side, since profits are whole coins.
pub fn lines_for(points: [Point]) -> Lines {
  var all_sales = fraction.whole(0), all_profit = fraction.whole(0)
  for point in points {
    all_sales = all_sales.plus(point.sales_per_day)
    all_profit = all_profit.plus(point.daily_profit())
  }

  average = all_profit.divided_by(all_sales) else panic("something was sold")
  average_profit = average.ceiling().to_int() else panic("an average is between two profits")
  Lines {
    popular_from: all_sales.times(fraction.of(popular_percent_of_average, 100 * points.size)),
    profitable_from: max(average_profit, 1),
  }
}

pub fn Point.daily_profit(self) -> Fraction { @sales_per_day.times(fraction.whole(@profit)) }

pub fn Lines.quarter_of(self, point: Point) -> Quarter {
  claim result.is_popular == point.sales_per_day.is_at_least(@popular_from)
  claim result.is_profitable == (point.profit >= @profitable_from)

  // However badly the rest of the menu does, a dish that makes no money isn't praised for it.
  claim if point.profit <= 0 { result is :workhorse | :dog }

  match (point.sales_per_day.is_at_least(@popular_from), point.profit >= @profitable_from) {
    (true, true) => :star
    (true, false) => :workhorse
    (false, true) => :puzzle
    (false, false) => :dog
  }
}
