// Makes dishes and reviews, for tests that need no files.
import time { Date }
import /src/money { Currency }
import /src/review { Comparison, Plate, Review }
import /src/sales { Tally }
import /src/sheet { Sheet }

pub type Days = Int where 1 <= it <= 400

pub data Sample {
  price: u16,
  cost: u16,
  new_cost: u16,
  grill_seconds: u16,
  plates: u16,
  days: Days,
}

pub const plain = Sample {
  price: 900,
  cost: 300,
  new_cost: 300,
  grill_seconds: 60,
  plates: 10,
  days: 1,
}

// The dishes are called d0, d1 and so on. The first sells one plate more than its sample says,
// since a period in which nothing was sold is refused before there's a review.
pub fn comparison_of(first: Sample, others: [Sample]) -> Comparison {
  var plates = List<Plate>()
  for at, sample in [first] + others {
    plates.push(Plate {
      name: "d{at}",
      price: sample.price,
      cost: sample.cost,
      new_cost: sample.new_cost,
      grill_seconds: sample.grill_seconds,
      tally: Tally { plates: Int(sample.plates) + if at == 0 { 1 } else { 0 }, days: sample.days },
    })
  }

  review.compare(plates, Currency {})
}

// The plates already have their new costs, so the file of new prices is never read.
pub fn review_of(compared: Comparison) -> Review {
  open_days: List<Date> = [Date { year: 2026, month: 11, day: 6 }]
  Review {
    currency: compared.currency,
    open_days,
    plates: compared.plates,
    unjudged: [],
    judging: :together(compared),
    new_prices: :listed(Sheet { file: "new.csv", text: "" }),
  }
}
