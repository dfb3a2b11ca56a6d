// Puts the parts of the picture together, from back to front.
import markup
import ./arrows
import ./bubbles
import ./curves
import ./geometry { Area, Disc, Spot }
import ./labels
import ./legend
import ./plot { frame }
import ./review { Plate, Review }
import ./svg

const style: Html = embed "style.html"
const heading = "Which dishes earn their place on the grill?"
const width = 1200.0

// An arrow could hide a bubble below this radius, so those are drawn after the arrows. A leader
// could hide a tiny one, so those are drawn last of all.
const small_radius = 14.0

// A leader's dot would hide too much of a bubble below this radius, or look like another dish
// beside a tiny one's marks.
const dotted_radius = 7.0

pub fn as_svg(found: Review) -> Text {
  :together(compared) = found.judging else panic("--by needs --table")
  scales = plot.of(compared)
  dishes = bubbles.of(compared, scales, bubbles.most_grill_minutes(found.plates))
  moves = arrows.of(compared, scales, dishes)
  first_small = dishes.partition_point(bubble => bubble.radius >= small_radius)
  first_tiny = dishes.partition_point(bubble => not bubble.is_tiny())

  var board = scales.board(compared)
  board.discs = dishes.map(bubble => bubble.extent())
  board.specks = dishes[first_tiny..].map(tiny => Disc { center: tiny.center, radius: tiny.radius })
  board.reserved += moves.map(arrow => arrow.extent())

  // The smallest bubbles are the easiest to overlook, so they choose first.
  wordings = labels.words_for(dishes.map(bubble => bubble.plate.name))
  var unlabeled = List<Plate>()
  for at, bubble in reverse dishes {
    is_labeled = wordings[at] is some(words)
      and board.add_label(words, bubble.extent(), has_dot: bubble.radius >= dotted_radius)
    if not is_labeled { unlabeled.push(bubble.plate) }
  }

  (notes, height) = legend.draw_notes(legend.notes(found, compared, unlabeled))
  parts = [
    svg.rectangle("page", Area { left: 0.0, top: 0.0, right: width, bottom: height }),
    svg.text("heading", Spot { x: frame.left, y: 42.0 }, heading),
    svg.text("note", Spot { x: frame.left, y: 64.0 }, found.period()),
    legend.draw_key(found),
    notes,
    scales.draw(compared),
    curves.draw(compared, scales),
    Html.join(dishes[..first_small].map(bubble => bubble.draw(compared))),
    Html.join(moves.map(arrow => arrow.draw())),
    Html.join(dishes[first_small..first_tiny].map(bubble => bubble.draw(compared))),
    Html.join(board.labels.map(label => label.draw())),
    Html.join(dishes[first_tiny..].map(bubble => bubble.draw(compared))),
  ]

  picture: Html = """
    <svg xmlns='http://www.w3.org/2000/svg' width='{svg.px(width)}' height='{svg.px(height)}' viewBox='0 0 {svg.px(width)} {svg.px(height)}'>
    <title>{heading}</title>
    {style}{Html.join(parts)}</svg>

    """
  picture.xml()
}
