// A change in every cost by the same percentage. A negative one is a fall.
import ./fraction { Fraction, Ratio, is_nearest, is_same, product_of }

// `digits` is the percentage as it's shown, with no sign and no needless zeros.
pub type Rise { pub readonly percent: Fraction, digits: Text }
  claim -100 * @percent.ratio().bottom <= @percent.ratio().top <= 1000 * @percent.ratio().bottom

// Reads 8, 7.5% or -20.
pub fn parse(text: Str) -> Rise? {
  signed = text.trim_suffix("%")
  number = signed.strip_prefix("-") else signed.trim_prefix("+")

  // A fraction such as 1/3 couldn't be shown as it was tried.
  if number.has('/') { return none }
  size = try fraction.parse(number)
  percent = if signed.starts_with("-") { size.times(fraction.whole(-1)) } else { size }
  if not (percent.is_at_least(fraction.whole(-100)) and fraction.whole(1000).is_at_least(percent)) {
    return none
  }

  places = (number.cut('.').1 else "").size
  Rise { percent, digits: size.to_fixed(places).without_trailing_zeros() }
}

// What every cost is multiplied by: 1 + percent / 100.
pub spec fn Rise.exact_factor(self) -> Ratio {
  Ratio {
    top: 100 * @percent.ratio().bottom + @percent.ratio().top,
    bottom: 100 * @percent.ratio().bottom,
  }
}

pub fn Rise.factor(self) -> Fraction {
  claim is_same(result.ratio(), @exact_factor())

  fraction.whole(100).plus(@percent).times(fraction.of(1, 100))
}

// Whether a rise hasn't made a plate cheaper, nor a fall dearer. A rise of 0 is both.
pub spec fn Rise.goes_the_right_way(self, cost: Int, new_cost: Int) -> Bool {
  (if @percent.ratio().top >= 0 { new_cost >= cost })
    and (if @percent.ratio().top <= 0 { new_cost <= cost })
}

// Rounding the two costs apart never turns a change around.
pub proof fn Rise.rounding_keeps_the_direction(self, exact: Ratio, cost: Size, new_cost: Size) {
  claim if is_nearest(cost, exact) and is_nearest(new_cost, product_of(exact, @exact_factor())) {
    @goes_the_right_way(cost, new_cost)
  }
}

fn Rise.is_fall(self) -> Bool { not @percent.is_at_least(fraction.whole(0)) }

pub fn Rise.describe(self) -> Text {
  "New prices: every cost {if @is_fall() { "down" } else { "up" }} {@digits}%."
}

pub Rise is Shown {
  fn text(self) -> Text { "{if @is_fall() { "-" } else { "" }}{@digits}%" }
}

pub Rise is FromText {
  misfit = "has to be a percentage from -100 to 1000, such as 8 or 7.5"

  fn read(text: Str) -> Rise? { parse(text) }
}
