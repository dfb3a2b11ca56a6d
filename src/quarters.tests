fn point(sales_per_day: Int, profit: Int) -> Point {
  Point { sales_per_day: fraction.whole(sales_per_day), profit }
}

fn quarters_of(points: [Point]) -> List<Quarter> {
  lines = lines_for(points)
  points.map(each_point => lines.quarter_of(each_point))
}

test "the lines are at 70% of average sales, and at the average plate's profit" {
  points = [point(50, 600), point(30, 300), point(15, 900), point(5, 101)]
  expect lines_for(points) == Lines { popular_from: fraction.of(35, 2), profitable_from: 531 }
  expect quarters_of(points) == [:star, :workhorse, :puzzle, :dog]
}

test "a dish on a line is on its better side" {
  expect quarters_of([point(7, 500), point(13, 500)]) == [:star, :star]
  expect quarters_of([point(1, 500)]) == [:star]
}

test "a dish that's a fraction of a coin below the average is below the line" {
  expect quarters_of([point(1000, 500), point(1, 501)]) == [:workhorse, :puzzle]
}

test "the best of a menu that loses money isn't a star" {
  expect quarters_of([point(10, 0), point(10, -300)]) == [:workhorse, :workhorse]
}

test "each side agrees with the unrounded averages" (first: (u8, i16), others: List<(u8, i16)>) {
  dishes = [(Int(first.0) + 1, Int(first.1))] + others.map(other => (Int(other.0), Int(other.1)))
  plates = dishes.sum(dish => dish.0)
  takings = dishes.sum(dish => dish.0 * dish.1)
  for at, quarter in quarters_of(dishes.map(dish => point(dish.0, dish.1))) {
    (sold, profit) = dishes[at]
    expect quarter.is_popular == (10 * sold * dishes.size >= 7 * plates)
    expect quarter.is_profitable == (profit > 0 and profit * plates >= takings)
  }
}
