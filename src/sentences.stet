// Puts a review's figures into words, for both the table and the chart.
import ./review { Comparison, Plate, Review, Section }
import ./totals

pub fn period(reviewed: Review) -> Text {
  days = reviewed.open_days
  "{days.size.with_noun("open day", "open days")}, {days[0]} to {days[days.size - 1]}"
}

// Gives a dish's name and the three figures that its bubble shows.
pub fn dish_figures(compared: Comparison, plate: Plate) -> Text {
  profit = compared.currency.show(plate.profit())
  sales = plate.sales_per_day().to_fixed(2)
  minutes = plate.grill_minutes_per_day().to_fixed(1)
  "{plate.name}: {profit} a plate, {sales} sold a day, {minutes} grill minutes a day"
}

// Gives the total of some of a review's plates, as the end of a sentence.
fn total_of(reviewed: Review, plates: [Plate]) -> Text {
  total = totals.of(plates, reviewed.open_days.size)
  var parts: List<Text> = [
    "{reviewed.currency.show_fraction(total.profit)} profit",
    "{total.grill_minutes.to_fixed(1)} grill minutes",
  ]

  if reviewed.has_new_prices() {
    parts.push("{reviewed.currency.show_fraction(total.new_profit)} profit at the new prices")
  }

  "{parts.join(", ")}."
}

pub fn menu_total(reviewed: Review) -> Text {
  "Whole menu per open day: {total_of(reviewed, reviewed.plates)}"
}

// Returns the sentences that end a section, in the table and in the chart.
pub fn section_ending(reviewed: Review, section: Section) -> List<Text> {
  compared = section.comparison else return ["Nothing sold: {section.dish_names.join(", ")}."]
  total = "Per open day: {total_of(reviewed, compared.plates)}"
  if compared.plates.size > 1 { return [total] }
  ["Only one dish, so there's nothing to compare it with.", total]
}
