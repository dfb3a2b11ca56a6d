// Decides which notes go under the table and the chart, and words them.
import time { Date }
import ./review { Comparison, Plate, Review }
import ./sentences

// The chart gives its notes in this order.
pub type Kind = warning | about_plot | aside

// A note as the chart has it.
pub data Note { kind: Kind, heading: Text, lines: List<Text> }

// A note about the whole menu needs both wordings, so that neither the table nor the chart can miss
// it.
pub data MenuNote { in_table: Text, in_chart: Note }

// Returns the notes about the whole menu, in the table's order.
pub fn of_menu(reviewed: Review) -> List<MenuNote> {
  var all = List<MenuNote>()
  if not reviewed.unjudged.is_empty() { all.push(unjudged_note(reviewed.unjudged)) }
  if not reviewed.unused_recipes.is_empty() { all.push(unused_note(reviewed.unused_recipes)) }
  if not reviewed.suspect_days.is_empty() { all.push(suspect_note(reviewed.suspect_days)) }
  all
}

fn unjudged_note(dishes: [Text]) -> MenuNote {
  heading = "Not judged, since not on the menu on any open day"
  MenuNote {
    in_table: "Not on the menu on any of those days: {dishes.join(", ")}.",
    in_chart: Note { kind: :aside, heading, lines: dishes },
  }
}

fn unused_note(recipes: [Text]) -> MenuNote {
  subject = "Recipes that nothing uses"
  risk = "If one is misspelled, a dish costs more than is shown"
  MenuNote {
    in_table: "{subject}: {recipes.join(", ")}. {risk}.",
    in_chart: Note { kind: :warning, heading: "{subject}. {risk}", lines: recipes },
  }
}

const most_dates = 7

fn suspect_note(days: [Date]) -> MenuNote {
  heading = "Sales that may be entered twice"
  var dates = days.first_items(most_dates).map(day => "{day}").join(", ")
  if days.size > most_dates { dates.add(" and {days.size - most_dates} more") }
  MenuNote {
    in_table: "{heading}: {dates}.",
    in_chart: Note { kind: :warning, heading, lines: [dates] },
  }
}

// Says what the new prices would do to a dish, if it would change quarter or begin to lose money.
fn price_news(compared: Comparison, plate: Plate) -> Text? {
  change = "{compared.currency.show(plate.profit())} to {compared.currency.show(plate.new_profit())} a plate"
  outcome = if compared.move_of(plate) is some(to) {
    "would go from {compared.quarter_of(plate).title} to {to.title}"
  } else if plate.new_profit() < 0 <= plate.profit() {
    "would begin to lose money"
  } else {
    return none
  }

  "{plate.name} {outcome}: {change}"
}

// Returns the notes about the dishes in one plot, which only the chart has. Either may have no
// lines.
pub fn of_plot(reviewed: Review, compared: Comparison, unlabeled: [Plate]) -> List<Note> {
  var news = compared.plates.filter_map(plate => price_news(compared, plate))
  if reviewed.has_new_prices() and news.is_empty() { news.push("No dish would change quarter") }
  [
    Note { kind: :about_plot, heading: "At the new prices", lines: news },
    Note {
      kind: :about_plot,
      heading: "On the chart, with no room for a label",
      lines: unlabeled.map(plate => sentences.dish_figures(compared, plate)),
    },
  ]
}
