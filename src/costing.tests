fn pennies(items: [Item]) -> List<Text> {
  costs_in_coins(items, fraction.of(1, 100)).map(cost => cost.decimal())
}

fn bought(price_in_pennies: Int, pack: Int) -> Item {
  :bought(fraction.of(price_in_pennies, 100), fraction.whole(pack))
}

fn made(batch: Int, parts: [(Size, Int)]) -> Item {
  :made(
    parts.map(((item, amount)) => Part { item, amount: fraction.whole(amount) }),
    fraction.whole(batch),
  )
}

test "pinches that each cost under half a penny still add up" {
  expect pennies([bought(4, 10), bought(4, 10), made(1, [(0, 1), (1, 1)])]) == ["0", "0", "1"]
}

test "a sauce within a sauce isn't rounded on the way" {
  // Rounding the paste would make the plate 0, and rounding the sauce would make it 30.
  items = [bought(100, 1000), made(3, [(0, 10)]), made(7, [(1, 20)]), made(1, [(2, 30)])]
  expect pennies(items) == ["0", "0", "1", "29"]
}

test "exactly half a penny goes up, even when it's made of thirds" {
  expect pennies([bought(1, 3), bought(1, 6), made(1, [(0, 1), (1, 1)])]).last() == "1"
}

test "the smallest coin needn't be a penny" {
  costs = costs_in_coins([bought(112, 1), bought(113, 1)], fraction.of(5, 100))
  expect costs.map(cost => cost.decimal()) == ["22", "23"]
}
