// Reads a finished SVG back. The tests of the picture go by this, since it's what the owner sees.
import /src/geometry { Area, Disc, Segment, Spot }
import /src/lettering

// Positions are written to a hundredth of a pixel, so a distance may read as up to this much off.
pub const rounding = 0.02

// Returns the text between the first `before` and the next `after`.
pub fn between(text: Str, before: Str, after: Str) -> Text {
  rest = text.cut_text(before).1 else panic("the picture lacks something")
  rest.cut_text(after).0
}

// Returns the first attribute with this name.
pub fn number(markup: Str, name: Str) -> F64 {
  between(markup, " {name}='", "'").to_float() else panic("that's not a number")
}

// Returns what's in each group whose class begins with `class`, from back to front.
pub fn groups(picture: Str, class: Str) -> List<Text> {
  picture.split_text("<g class='{class}").list()[1..].map(rest => Text(rest.cut_text("</g>").0))
}

// Returns each section's part of the page, from its name to its notes, and then the rest of the
// page.
pub fn parts_of(picture: Str) -> List<Text> {
  picture.split_text("<line class='rule'").list()[1..].map(part => Text(part))
}

pub fn bubble_of(picture: Str, name: Str) -> Text {
  groups(picture, "dish").first_where(group => group.contains("<title>{name}:"))
    else panic("that dish isn't drawn")
}

// Returns each line of a label, and the area that it's likely to cover.
pub fn rows_of(label: Str) -> List<(Text, Area)> {
  label.split_text("<text class=").list()[1..].map(row => {
    words = between(row, ">", "<")
    (size, y) = (lettering.width_of(words), number(row, "y"))
    before = match between(row, "'", "'")[..] {
      "start" => 0.0
      "middle" => 0.5
      else => 1.0
    }

    left = number(row, "x") - before * size
    (words, Area { left, top: y - 11.0, right: left + size, bottom: y + 3.0 })
  })
}

// Returns the first circle in some markup.
pub fn disc_of(markup: Str) -> Disc {
  Disc {
    center: Spot { x: number(markup, "cx"), y: number(markup, "cy") },
    radius: number(markup, "r"),
  }
}

pub fn discs_in(picture: Str) -> List<Disc> { groups(picture, "dish").map(group => disc_of(group)) }

// Returns the first line in some markup.
pub fn ends_of(markup: Str) -> Segment {
  Segment {
    from: Spot { x: number(markup, "x1"), y: number(markup, "y1") },
    to: Spot { x: number(markup, "x2"), y: number(markup, "y2") },
  }
}

pub fn marks_in(group: Str) -> List<Segment> {
  group.split_text("<line class='mark'").list()[1..].map(mark => ends_of(mark))
}

// Returns the group of the dish that a label names. The label mustn't be cut or wrapped.
pub fn dish_named_by(label: Str, dishes: [Text]) -> Text {
  dishes.first_where(dish => dish.contains("<title>{rows_of(label)[0].0}:"))
    else panic("a label is a dish's name")
}

// Returns where the lines between the first plot's quarters meet.
pub fn crossing_in(picture: Str) -> Spot {
  lines = picture.split_text("<line class='divide'").list()
  Spot { x: number(lines[1], "x1"), y: number(lines[2], "y1") }
}

// Returns how far right of its panel's profit line the only arrow begins and ends.
pub fn arrow_from_line(part: Str, dish: Str) -> (F64, F64) {
  [arrow] = groups(part, "arrow") else panic("there's one arrow")
  expect arrow.contains("<title>{dish}<")
  line = crossing_in(part).x
  tip = between(arrow, "points='", ",").to_float() else panic("that's not a point")
  (number(arrow, "x1") - line, tip - line)
}
