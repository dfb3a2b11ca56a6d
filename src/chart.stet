// Lays out the page, from top to bottom.
import markup
import ./geometry { Area, Spot }
import ./legend { line_height }
import ./lettering
import ./notes { Note }
import ./panel { Shared }
import ./plot { frame }
import ./review { Comparison, Review, Section }
import ./sentences
import ./svg

const style: Html = embed "style.html"
const heading = "Which dishes earn their place on the grill?"
const width = 1200.0

const below_heading = 84.0

// A section's name is about twice the size of a label.
const name_width = (frame.right - frame.left) / 1.9
const name_height = 27.0

// A plot's captions begin and end here.
const above_plot = frame.top - 24.0
const below_plot = frame.bottom + 52.0

// On a page with no sections, the notes begin here.
const below_key = below_plot + legend.key_height

fn menu_notes(reviewed: Review) -> List<Note> { notes.of_menu(reviewed).map(note => note.in_chart) }

// Returns all that's under the page's heading, and how far down it ends.
fn draw_together(reviewed: Review, compared: Comparison) -> (Html, F64) {
  page = panel.shared_by(compared.plates, reviewed.plates)
  (drawn, unlabeled) = panel.draw(compared, page)
  key = legend.draw_key(reviewed, page.most_minutes, below_plot)
  all = menu_notes(reviewed) + notes.of_plot(reviewed, compared, unlabeled)
  (under, bottom) = legend.draw_notes(all, below_key)
  (Html.join([key, under, drawn]), bottom)
}

fn draw_rule(y: F64) -> Html {
  svg.line("rule", Spot { x: frame.left, y }, Spot { x: frame.right, y })
}

// Draws a section from 0 downward, and returns how far down it ends.
fn draw_section(reviewed: Review, section: Section, page: Shared) -> (Html, F64) {
  var parts: List<Html> = [draw_rule(0.0)], y = 8.0
  for row in lettering.wrap(lettering.with_breaks(section.name.text), name_width) {
    y += name_height
    parts.push(svg.text("section", Spot { x: frame.left, y }, row))
  }

  var plot_notes = List<Note>()
  if section.comparison is some(compared) {
    (drawn, unlabeled) = panel.draw(compared, page)
    parts.push(svg.lowered("panel", y - above_plot + 4.0, drawn))
    y += below_plot - above_plot + 4.0
    plot_notes = notes.of_plot(reviewed, compared, unlabeled)
  }

  (total, below_total) =
    legend.draw_lines("total", sentences.section_ending(reviewed, section), y + 4.0)
  (under, bottom) = legend.draw_notes(plot_notes, below_total + line_height)
  (Html.join(parts + [total, under]), bottom)
}

fn draw_by_section(reviewed: Review, sections: [Section]) -> (Html, F64) {
  shown = sections.filter_map(section => section.comparison).flat_map(compared => compared.plates)
  page = panel.shared_by(shown, reviewed.plates)
  var parts = List<Html>(), y = below_heading
  for section in sections {
    (drawn, height) = draw_section(reviewed, section, page)
    parts.push(svg.lowered("part", y, drawn))
    y += height + 8.0
  }

  parts.push(draw_rule(y))
  if not shown.is_empty() {
    parts.push(legend.draw_key(reviewed, page.most_minutes, y + 12.0))
    y += legend.key_height
  }

  (total, below_total) = legend.draw_lines("total", [sentences.menu_total(reviewed)], y + 8.0)
  (under, bottom) = legend.draw_notes(menu_notes(reviewed), below_total + line_height)
  (Html.join(parts + [total, under]), bottom)
}

pub fn as_svg(reviewed: Review) -> Text {
  (body, height) = match reviewed.judging {
    :together(compared) => draw_together(reviewed, compared)
    :by_section(sections) => draw_by_section(reviewed, sections)
  }

  subheading = if reviewed.new_prices is :risen(tried) {
    "{sentences.period(reviewed)}. {tried.describe()}"
  } else {
    sentences.period(reviewed)
  }

  parts = [
    svg.rectangle("page", Area { left: 0.0, top: 0.0, right: width, bottom: height }),
    svg.text("heading", Spot { x: frame.left, y: 42.0 }, heading),
    svg.text("note", Spot { x: frame.left, y: 64.0 }, subheading),
    body,
  ]

  picture: Html = """
    <svg xmlns='http://www.w3.org/2000/svg' width='{svg.px(width)}' height='{svg.px(height)}' viewBox='0 0 {svg.px(width)} {svg.px(height)}'>
    <title>{heading}</title>
    {style}{Html.join(parts)}</svg>

    """
  picture.xml()
}
