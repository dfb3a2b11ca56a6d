// What some dishes earn, and how long they keep the grill busy, on the average open day.
import big { Integer }
import ./fraction { Fraction, Ratio, is_same }
import ./money { Currency }
import ./review { Plate, Section }

// The profits are in coins.
pub data Total { profit: Fraction, new_profit: Fraction, grill_minutes: Fraction }

// Adds up an amount for every plate that was sold, and divides by `divisor`.
fn share(plates: [Plate], divisor: Int, amount: fn(Plate) -> Int) -> Fraction {
  require divisor > 0
  claim is_same(result.ratio(), Ratio {
    top: plates.sum(plate => plate.tally.plates * amount(plate)),
    bottom: divisor,
  })

  var sum = Integer.from_int(0)
  for at, plate in plates {
    invariant sum.value() == plates[..at].sum(done => done.tally.plates * amount(done))

    sum = sum.add(Integer.from_int(plate.tally.plates).mul(Integer.from_int(amount(plate))))
  }

  fraction.of_big(sum, divisor)
}

pub fn of(plates: [Plate], open_days: Size) -> Total {
  require open_days > 0
  claim is_same(result.profit.ratio(), Ratio {
    top: plates.sum(plate => plate.tally.plates * (plate.price - plate.cost)),
    bottom: open_days,
  })

  claim is_same(result.new_profit.ratio(), Ratio {
    top: plates.sum(plate => plate.tally.plates * (plate.price - plate.new_cost)),
    bottom: open_days,
  })

  claim is_same(result.grill_minutes.ratio(), Ratio {
    top: plates.sum(plate => plate.tally.plates * plate.grill_seconds),
    bottom: 60 * open_days,
  })

  Total {
    profit: share(plates, open_days, plate => plate.profit()),
    new_profit: share(plates, open_days, plate => plate.new_profit()),
    grill_minutes: share(plates, 60 * open_days, plate => plate.grill_seconds),
  }
}

// The plates that a section's total counts.
spec fn counted_in(section: Section) -> [Plate] {
  if section.comparison is some(compared) { compared.plates } else { [] }
}

// Every total is such a sum over the same open days, so the sections' add up to the whole menu's.
pub proof fn sections_add_up(
  sections: [Section],
  plates: [Plate],
  currency: Currency,
  amount: fn(Plate) -> Int,
) {
  require review.are_sections_of(sections, plates, currency)
  claim sections.sum(
    section => counted_in(section).sum(plate => plate.tally.plates * amount(plate))
  ) == plates.sum(plate => plate.tally.plates * amount(plate))

  first_sections_add_up(sections, sections.size, plates, currency, amount)
}

proof fn first_sections_add_up(
  sections: [Section],
  count: Int,
  plates: [Plate],
  currency: Currency,
  amount: fn(Plate) -> Int,
) {
  require review.are_sections_of(sections, plates, currency), 0 <= count <= sections.size
  claim sections[..count].sum(
    section => counted_in(section).sum(plate => plate.tally.plates * amount(plate))
  )
    == plates.sum(plate => if plate.section < count {
      plate.tally.plates * amount(plate)
    } else {
      0
    })

  if count > 0 {
    last = count - 1
    first_sections_add_up(sections, last, plates, currency, amount)
    prove counted_in(sections[last]).sum(plate => plate.tally.plates * amount(plate))
      == plates
        .filter(plate => plate.section == last)
        .sum(plate => plate.tally.plates * amount(plate))
  }
}
