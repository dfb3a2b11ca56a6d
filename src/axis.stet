// Straight scales from values to pixels, and the round numbers that are marked on them.

// `low` is at the pixel `start`, and `high` is at `end`. The scale carries on past both.
pub data Axis { low: F64, high: F64, start: F64, end: F64 }

pub fn Axis.pixel(self, value: F64) -> F64 {
  @start + (value - @low) / (@high - @low) * (@end - @start)
}

pub fn Axis.value(self, pixel: F64) -> F64 {
  @low + (pixel - @start) / (@end - @start) * (@high - @low)
}

// One of … 0.5, 1, 2, 5, 10, 20 …, counted from 1.
pub data RoundNumber { rank: Int }

const leading_digits = [1.0, 2.0, 5.0]

pub fn RoundNumber.value(self) -> F64 {
  leading_digits[@rank.floor_mod(3)] * 10.0.pow(F64(@rank.floor_div(3)))
}

pub fn RoundNumber.places(self) -> Size { max(-@rank.floor_div(3), 0) }

pub fn RoundNumber.smaller(self) -> RoundNumber { RoundNumber { rank: @rank - 1 } }

pub fn RoundNumber.larger(self) -> RoundNumber { RoundNumber { rank: @rank + 1 } }

pub fn round_number_at_most(limit: F64) -> RoundNumber {
  exponent = limit.log10().floor().to_int() else panic("the limit is above 0")
  var number = RoundNumber { rank: 3 * exponent + 3 }
  while number.value() > limit { number = number.smaller() }
  number
}

pub fn round_number_at_least(limit: F64) -> RoundNumber {
  number = round_number_at_most(limit)
  if number.value() < limit { number.larger() } else { number }
}

pub data Ticks { values: List<F64>, places: Size }

// The ticks run from the low end as far as `last_pixel`.
pub fn Axis.ticks(self, last_pixel: F64) -> Ticks {
  step = round_number_at_most((@high - @low) / 4.0)
  first = (@low / step.value()).ceil().to_int() else panic("0 is on the axis")
  last = (@value(last_pixel) / step.value()).floor().to_int() else panic("0 is on the axis")
  Ticks {
    values: List.filled_by(last - first + 1, at => F64(first + at) * step.value()),
    places: step.places(),
  }
}
