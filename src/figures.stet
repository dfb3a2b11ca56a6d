// The review as a table of text.
import printf
import unicode
import ./notes
import ./review { Comparison, Plate, Review, Section }
import ./sentences

pub fn as_text(reviewed: Review) -> Text {
  parts: List<Text> = match reviewed.judging {
    :together(compared) => [
      table_of(compared, reviewed.has_new_prices()),
      "{sentences.period(reviewed)}. {lines_of(compared)}\n",
    ]
    :by_section(sections) => ["{sentences.period(reviewed)}.\n"]
      + sections.map(section => part_for(reviewed, section))
      + ["{sentences.menu_total(reviewed)}\n"]
  }

  parts.join("\n") + notes_on(reviewed)
}

fn part_for(reviewed: Review, section: Section) -> Text {
  var text = "Section: {printf.replace_control_chars(section.name.text)}\n"
  if section.comparison is some(compared) {
    text.add("{table_of(compared, reviewed.has_new_prices())}{lines_of(compared)}\n")
  }

  for sentence in sentences.section_ending(reviewed, section) {
    text.add("{printf.replace_control_chars(sentence)}\n")
  }

  text
}

// A heading has two rows.
data Column { top: Text, bottom: Text = "", alignment: unicode.Align = :right }

const usual_columns: List<Column> = [
  Column { top: "Dish", alignment: :left },
  Column { top: "Quarter", alignment: :left },
  Column { top: "Price" },
  Column { top: "Cost" },
  Column { top: "Profit", bottom: "a plate" },
  Column { top: "Days" },
  Column { top: "Sales", bottom: "a day" },
  Column { top: "Profit", bottom: "a day" },
  Column { top: "Grill min", bottom: "a day" },
  Column { top: "Profit a", bottom: "grill min" },
]

const new_price_columns: List<Column> = [
  Column { top: "New profit", bottom: "a plate" },
  Column { top: "Moves to", alignment: :left },
]

fn table_of(compared: Comparison, has_new_prices: Bool) -> Text {
  var columns = usual_columns
  if has_new_prices { columns += new_price_columns }
  var rows: List<List<Text>> = [
    columns.map(column => column.top),
    columns.map(column => column.bottom),
  ]

  var best_first = compared.plates
  best_first.sort_with((a, b) => not b.point().daily_profit().is_at_least(a.point().daily_profit()))
  for plate in best_first { rows.push(row_for(compared, plate, has_new_prices)) }

  in_columns(rows, columns.map(column => column.alignment))
}

// These are the blocks that Unicode sets aside for such scripts, less two invisible marks.
fn is_right_to_left(letter: Char) -> Bool {
  letter is '\u{590}'..='\u{61b}' | '\u{61d}'..='\u{8ff}' | '\u{fb1d}'..='\u{fdff}'
    | '\u{fe70}'..='\u{fefe}' | '\u{10800}'..='\u{10fff}' | '\u{1e800}'..='\u{1efff}'
}

const left_to_right_mark = "\u{200e}"

// A viewer would run neighboring cells of right-to-left text together, and lay them out backward.
// So each gets an invisible mark on both sides. format_table leaves such marks out, so they're
// added after it.
fn in_columns(rows: [List<Text>], alignments: [unicode.Align]) -> Text {
  table = unicode.format_table(rows, alignments)
  var text = "", rest = table[..]
  for row in rows {
    for cell in row {
      if not cell.chars.any(letter => is_right_to_left(letter)) { continue }
      alone = unicode.format_table([[cell]], [])
      shown = alone.trim()
      (before, some(after)) = rest.cut_text(shown) else panic("the table has each cell in turn")
      text.add("{before}{left_to_right_mark}{shown}{left_to_right_mark}")
      rest = after
    }
  }

  text + rest
}

fn lines_of(compared: Comparison) -> Text {
  profit = compared.currency.show(compared.lines.profitable_from)
  "Popular from {compared.lines.popular_from.to_fixed(2)} a day, and profitable from {profit} a plate."
}

fn notes_on(reviewed: Review) -> Text {
  var text = ""
  if reviewed.new_prices is :risen(tried) { text.add("{tried.describe()}\n") }
  for note in notes.of_menu(reviewed) {
    text.add("{printf.replace_control_chars(note.in_table)}\n")
  }

  text
}

fn row_for(compared: Comparison, plate: Plate, has_new_prices: Bool) -> List<Text> {
  currency = compared.currency
  var row: List<Text> = [
    plate.name,
    compared.quarter_of(plate).title,
    currency.show(plate.price),
    currency.show(plate.cost),
    currency.show(plate.profit()),
    "{plate.tally.days}",
    plate.sales_per_day().to_fixed(2),
    currency.show_fraction(plate.point().daily_profit()),
    plate.grill_minutes_per_day().to_fixed(1),
    plate.profit_per_grill_minute().map(profit => currency.show_fraction(profit)) else "-",
  ]

  if has_new_prices { row.push(currency.show(plate.new_profit())) }
  if compared.move_of(plate) is some(to) { row.push(to.title) }
  row
}
