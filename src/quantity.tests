expect parse("180 g") == Quantity { amount: fraction.whole(180), measure: :weight }
expect parse("1.5L") == Quantity { amount: fraction.whole(1500), measure: :volume }
expect parse("1/4") == Quantity { amount: fraction.of(1, 4), measure: :count }
expect parse("2 each") == parse("2")
expect parse("0.25 kg") == parse("250 g")
expect parse("33 cl") == parse("330 ml")
expect parse("16 oz") == parse("1 lb")
expect parse("1 lb") == parse("453.59237 g")

test "anything else isn't an amount" {
  expect parse(each("", "g", "-1 g", "2 cups", "1,5 kg", "2 x 5 kg", "½")) is none
}
