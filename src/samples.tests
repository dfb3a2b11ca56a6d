// Makes reviews for the tests of the picture, and reads the picture back.
import time { Date }
import ./money { Currency }
import ./quarters
import ./review { Plate, Review }
import ./sales { Tally }

pub type Days = Int where 1 <= it <= 400

pub data Sample {
  price: u16,
  cost: u16,
  new_cost: u16,
  grill_seconds: u16,
  plates: u16,
  days: Days,
}

pub const plain = Sample {
  price: 900,
  cost: 300,
  new_cost: 300,
  grill_seconds: 60,
  plates: 10,
  days: 1,
}

// The dishes are called d0, d1 and so on. The first sells one plate more than its sample says,
// since a period in which nothing was sold is refused before there's a review.
pub fn review_of(first: Sample, others: [Sample]) -> Review {
  var plates = List<Plate>()
  for at, sample in [first] + others {
    plates.push(Plate {
      name: "d{at}",
      price: sample.price,
      cost: sample.cost,
      new_cost: sample.new_cost,
      grill_seconds: sample.grill_seconds,
      tally: Tally { plates: Int(sample.plates) + if at == 0 { 1 } else { 0 }, days: sample.days },
    })
  }

  lines = quarters.lines_for(plates.map(plate => plate.point()))
  open_days: List<Date> = [Date { year: 2026, month: 11, day: 6 }]
  Review { currency: Currency {}, open_days, plates, unjudged: [], lines, has_new_prices: true }
}

// Returns the text between the first `before` and the next `after`.
pub fn between(text: Str, before: Str, after: Str) -> Text {
  rest = text.cut_text(before).1 else panic("the picture lacks something")
  rest.cut_text(after).0
}

// Returns the first attribute with this name.
pub fn number(markup: Str, name: Str) -> F64 {
  between(markup, " {name}='", "'").to_float() else panic("that's not a number")
}

// Returns what's in each group whose class begins with `class`, from back to front.
pub fn groups(picture: Str, class: Str) -> List<Text> {
  picture.split_text("<g class='{class}").list()[1..].map(rest => Text(rest.cut_text("</g>").0))
}
