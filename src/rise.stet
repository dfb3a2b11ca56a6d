// A change in every cost by the same percentage. A negative one is a fall.
import ./fraction { Fraction }

// `digits` is the percentage as it's shown, with no sign and no needless zeros.
pub type Rise { pub readonly percent: Fraction, digits: Text }

// Reads 8, 7.5% or -20.
pub fn parse(text: Str) -> Rise? {
  signed = text.trim_suffix("%")
  number = signed.strip_prefix("-") else signed.trim_prefix("+")

  // A fraction such as 1/3 couldn't be shown as it was tried.
  if number.has('/') { return none }
  size = try fraction.parse(number)
  percent = if signed.starts_with("-") { size.times(fraction.whole(-1)) } else { size }
  if not (percent.is_at_least(fraction.whole(-100)) and fraction.whole(1000).is_at_least(percent)) {
    return none
  }

  places = (number.cut('.').1 else "").size
  Rise { percent, digits: size.to_fixed(places).without_trailing_zeros() }
}

// What every cost is multiplied by.
pub fn Rise.factor(self) -> Fraction {
  fraction.whole(100).plus(@percent).times(fraction.of(1, 100))
}

fn Rise.is_fall(self) -> Bool { not @percent.is_at_least(fraction.whole(0)) }

pub fn Rise.describe(self) -> Text {
  "New prices: every cost {if @is_fall() { "down" } else { "up" }} {@digits}%."
}

pub Rise is Shown {
  fn text(self) -> Text { "{if @is_fall() { "-" } else { "" }}{@digits}%" }
}

pub Rise is FromText {
  misfit = "has to be a percentage from -100 to 1000, such as 8 or 7.5"

  fn read(text: Str) -> Rise? { parse(text) }
}
