// Amounts such as "180 g", "1.5 l" or "1/4".
import ./fraction { Fraction }
import ./sheet { Row }

pub table Measure | phrase: Str {
  weight          | "by weight"
  volume          | "by volume"
  count           | "by the piece"
}

// A unit is `top / bottom` grams, milliliters or pieces.
table Unit | measure: Measure | top: Int   | bottom: Int {
  g        | :weight          | 1          | 1
  kg       | :weight          | 1000       | 1
  oz       | :weight          | 45_359_237 | 1_600_000
  lb       | :weight          | 45_359_237 | 100_000
  ml       | :volume          | 1          | 1
  cl       | :volume          | 10         | 1
  l        | :volume          | 1000       | 1
  each     | :count           | 1          | 1
}

// `amount` is in grams, milliliters or pieces.
pub data Quantity { amount: Fraction, measure: Measure }

pub fn one_piece() -> Quantity { Quantity { amount: fraction.whole(1), measure: :count } }

fn parse(text: Str) -> Quantity? {
  unit_start = text.bytes.find_where(byte => byte.is_letter()) else text.size
  unit_name = text.last_bytes(text.size - unit_start).lower_ascii()
  unit = if unit_name.is_empty() { Unit.each } else { try Unit.from_name(unit_name) }
  number = try fraction.parse(text.first_bytes(unit_start).trim())
  Quantity { amount: number.times(fraction.of(unit.top, unit.bottom)), measure: unit.measure }
}

pub fn read_amount(row: Row, column: Str) -> Quantity {
  parse(row.cell(column)) else {
    units = Unit.all.map(unit => unit.name).join(", ")
    fail row.bad_cell(column, "a number, alone or with a unit ({units})")
  }
}

// Reads the size of a pack or a batch, which a cost is divided by.
pub fn read_size(row: Row, column: Str) -> Quantity {
  size = read_amount(row, column)
  if size.amount.is_zero() { fail row.bad_cell(column, "more than 0") }
  size
}
