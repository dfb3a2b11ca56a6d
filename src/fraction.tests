expect parse("12") == whole(12)
expect parse("0.125") == of(1, 8)
expect parse(".5") == of(1, 2)
expect parse("2/6") == of(1, 3)

test "anything else isn't a number" {
  expect parse(each("", ".", "-1", "+1", "1,5", "1.2.3", "1/0", "1/", "1/2/3", "1 1/2", "1e3"))
    is none
}

expect of(1, 3).plus(of(1, 6)) == of(1, 2)
expect of(2, 3).times(of(-3, 4)) == of(-1, 2)
expect whole(1).divided_by(whole(0)) is none

expect of(1, 8).to_fixed(2) == "0.13"
expect of(-5, 100).to_fixed(2) == "-0.05"
expect of(-1, 1000).to_fixed(2) == "0.00"
expect of(5, 2).to_fixed(0) == "3"

test "a decimal reads back as it was written" (thousandths: u32) {
  number = of(thousandths, 1000)
  expect parse(number.to_fixed(3)) == number
}
