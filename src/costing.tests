fn pennies(items: [Item], factor: Fraction = fraction.whole(1)) -> List<Text> {
  costs_in_coins(items, fraction.of(1, 100), factor).map(cost => cost.decimal())
}

fn bought(price_in_pennies: Int, pack: Int) -> Item {
  :bought(fraction.of(price_in_pennies, 100), fraction.whole(pack))
}

fn made(batch: Int, parts: [(Size, Int)]) -> Item {
  :made(
    parts.map(((item, amount)) => Part { item, amount: fraction.whole(amount) }),
    fraction.whole(batch),
  )
}

test "pinches that each cost under half a penny still add up" {
  expect pennies([bought(4, 10), bought(4, 10), made(1, [(0, 1), (1, 1)])]) == ["0", "0", "1"]
}

test "a sauce within a sauce isn't rounded on the way" {
  // Rounding the paste would make the plate 0, and rounding the sauce would make it 30.
  items = [bought(100, 1000), made(3, [(0, 10)]), made(7, [(1, 20)]), made(1, [(2, 30)])]
  expect pennies(items) == ["0", "0", "1", "29"]
}

test "exactly half a penny goes up, even when it's made of thirds" {
  expect pennies([bought(1, 3), bought(1, 6), made(1, [(0, 1), (1, 1)])]).last() == "1"
}

test "the smallest coin needn't be a penny" {
  costs = costs_in_coins([bought(112, 1), bought(113, 1)], fraction.of(5, 100))
  expect costs.map(cost => cost.decimal()) == ["22", "23"]
}

test "a factor applies to the exact cost, so that it's still rounded once" {
  // These are 84.5 and 4.49 pennies. From 85 and 4, a tenth more would make 94 and 4.
  expect pennies([bought(845, 10), bought(449, 100)], fraction.of(11, 10)) == ["93", "5"]
}

test "a factor applies once, however deep an ingredient is" {
  items = [bought(100, 1), made(1, [(0, 1)]), made(1, [(1, 1)])]
  expect pennies(items, fraction.of(201, 200)) == ["101", "101", "101"]
}
