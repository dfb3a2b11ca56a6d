// Lays out the page, from top to bottom.
import markup
import ./geometry { Area, Spot }
import ./legend
import ./panel
import ./plot { frame }
import ./review { Comparison, Review }
import ./svg

const style: Html = embed "style.html"
const heading = "Which dishes earn their place on the grill?"
const width = 1200.0

// A plot's scale and its title end here.
const below_plot = frame.bottom + 52.0

// Returns all that's under the page's heading, and how far down it ends.
fn draw_together(found: Review, compared: Comparison) -> (Html, F64) {
  page = panel.shared_by(compared.plates, found.plates)
  (drawn, unlabeled) = panel.draw(compared, page)
  key = legend.draw_key(found, page.most_minutes, below_plot)
  all = legend.notes(found, legend.plot_notes(found, compared, unlabeled))
  (notes, bottom) = legend.draw_notes(all, below_plot + legend.key_height)
  (Html.join([key, notes, drawn]), bottom)
}

pub fn as_svg(found: Review) -> Text {
  :together(compared) = found.judging else panic("--by needs --table")
  (body, height) = draw_together(found, compared)
  parts = [
    svg.rectangle("page", Area { left: 0.0, top: 0.0, right: width, bottom: height }),
    svg.text("heading", Spot { x: frame.left, y: 42.0 }, heading),
    svg.text("note", Spot { x: frame.left, y: 64.0 }, found.period()),
    body,
  ]

  picture: Html = """
    <svg xmlns='http://www.w3.org/2000/svg' width='{svg.px(width)}' height='{svg.px(height)}' viewBox='0 0 {svg.px(width)} {svg.px(height)}'>
    <title>{heading}</title>
    {style}{Html.join(parts)}</svg>

    """
  picture.xml()
}
