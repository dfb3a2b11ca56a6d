// Draws the key and the notes under the chart.
import markup
import ./arrows { Arrow }
import ./axis
import ./bubbles
import ./geometry { Spot }
import ./lettering
import ./notes { Note }
import ./plot { frame }
import ./review { Review }
import ./svg

pub const key_height = 122.0
pub const line_height = 19.0
const indent = 16.0

// Draws three bubbles of round sizes, to the chart's own scale.
fn draw_sizes(most_minutes: F64, key_middle: F64) -> Html {
  var parts = List<Html>(), x = frame.left
  parts.push(svg.text("lead", Spot { x, y: key_middle - 46.0 }, "Area is grill time per day"))
  var size = axis.round_number_at_most(most_minutes / 2.0)
  for _ in 0..3 {
    radius = bubbles.radius_for(size.value(), most_minutes)
    words = "{size.value().to_fixed(size.places())} min"
    caption = svg.text("note", Spot { x: x + 2.0 * radius + 7.0, y: key_middle + 4.0 }, words)
    parts.push(
      "<g class='size'>{bubbles.draw_shape(Spot { x: x + radius, y: key_middle }, radius)}{caption}</g>\n"
    )
    x += 2.0 * radius + lettering.width_of(words) + 28.0
    size = size.smaller().smaller()
  }

  Html.join(parts)
}

pub fn draw_key(reviewed: Review, most_minutes: F64, top: F64) -> Html {
  key_middle = top + 64.0
  first = Spot { x: 720.0, y: key_middle - 24.0 }
  (second, third) = (first.moved(0.0, 24.0), first.moved(0.0, 48.0))
  var parts: List<Html> = [
    bubbles.draw_shape(first, 0.0),
    svg.text("note", first.moved(28.0, 4.0), "Little or no grill time"),
    svg.line("dashed", second.moved(-16.0, 0.0), second.moved(16.0, 0.0)),
    svg.text("note", second.moved(28.0, 4.0), "Dishes on one curve make the same profit per day"),
  ]

  if reviewed.has_new_prices() {
    parts.push(
      Arrow {
        dish: "",
        tail: third.moved(16.0, 0.0),
        tip: third.moved(-16.0, 0.0),
        is_gain: false,
      }.draw_shape()
    )
    parts.push(
      svg.text("note", third.moved(28.0, 4.0), "New prices would move it to another quarter")
    )
  }

  if most_minutes > 0.0 { parts.push(draw_sizes(most_minutes, key_middle)) }
  Html.join(parts)
}

// Returns the lines, wrapped to the frame's width, and how far down the picture they end.
pub fn draw_lines(class: Str, lines: [Text], top: F64) -> (Html, F64) {
  var parts = List<Html>(), y = top
  for line in lines {
    for at, row in lettering.wrap(line, frame.right - frame.left) {
      y += line_height
      x = if at == 0 { frame.left } else { frame.left + indent }
      parts.push(svg.text(class, Spot { x, y }, row))
    }
  }

  (Html.join(parts), y)
}

// Returns the notes that have any lines, kind by kind, and how far down the picture they end.
pub fn draw_notes(take all: List<Note>, top: F64) -> (Html, F64) {
  all.sort_by(note => Int(note.kind))
  var parts = List<Html>(), y = top
  for note in all {
    if note.lines.is_empty() { continue }
    y += line_height / 2.0
    parts.push(svg.text("lead", Spot { x: frame.left, y }, note.heading))
    (lines, last) = draw_lines("note", note.lines, y)
    parts.push(lines)
    y = last + line_height
  }

  (Html.join(parts), y)
}
