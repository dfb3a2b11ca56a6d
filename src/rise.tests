expect parse("8")?.percent == fraction.whole(8)
expect parse("7.5%")?.percent == fraction.of(15, 2)
expect parse("-.5")?.percent == fraction.of(-1, 2)
expect parse("-100")?.percent == fraction.whole(-100)
expect parse("+1000.0%")?.percent == fraction.whole(1000)

expect parse("7.5")?.factor() == fraction.of(1075, 1000)
expect parse("-100")?.factor() == fraction.whole(0)

test "a percentage may not be the least bit outside its range" {
  tiny = "{"0".repeat(30)}1"
  expect parse(each("-101", "1001", "-100.{tiny}", "1000.{tiny}", "9".repeat(30))) is none
}

test "anything else isn't a percentage" {
  expect parse(each("", "%", "-", ".", "-%", "8%%", "%8", "8 %", " 8", "--8", "-+8", "+-8")) is none
  expect parse(each("eight", "7,5", "1/2", "1.2.3", "1e2", "1_0", "nan", "inf")) is none
}

test "a rise is described with every digit that matters, and no others" {
  for (given, shown) in [
    ("7.50", "up 7.5"),
    ("-20%", "down 20"),
    ("0", "up 0"),
    ("-0.00", "up 0"),
    ("100.00", "up 100"),
    ("1000", "up 1000"),
    ("+008.", "up 8"),
    ("-.050", "down 0.05"),
    ("3.3333333333333333333333", "up 3.3333333333333333333333"),
  ] {
    expect parse(given)?.describe() == "New prices: every cost {shown}%."
  }
}

type Thousandths = Int where -100_000 <= it <= 1_000_000

test "a percentage reads back as it was written" (thousandths: Thousandths) {
  percent = fraction.of(thousandths, 1000)
  rise = parse(percent.to_fixed(3)) else panic("it's in range")
  expect rise.percent == percent and parse("{rise}") == rise
}
