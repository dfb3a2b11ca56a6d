// Finds a place for each dish's name, where it covers no bubble and nothing else that's written.
import markup
import math { tau }
import unicode
import unicode/wrapping
import ./geometry { Area, Disc, Segment, Spot }
import ./sheet
import ./svg

const row_height = 15.0
const most_columns = 32
const clearance = 2.0

// A name that's given whole is wrapped to the first of these widths for which there's room.
const row_widths = [400.0, 220.0, 120.0]

// A label is tried this far from its bubble, in sixteenths of a turn clockwise from the right.
const gaps = [8.0, 20.0, 36.0, 56.0, 84.0, 120.0]
const directions = [0, 8, 12, 4, 14, 10, 2, 6, 15, 9, 1, 7, 13, 11, 3, 5]

// A label would rather be this much further away than have its leader run through another bubble,
// or lie across a line between quarters.
const detour = 40.0

// The leader is the thin line from the edge of the bubble to the label.
pub data Label { rows: List<Text>, area: Area, leader: Segment }

// What's in the picture so far.
pub data Board {
  frame: Area,
  discs: List<Disc>,
  reserved: List<Area>,
  divides: List<Segment>,
  labels: List<Label> = [],
}

// The viewer chooses the font, so this is a generous estimate for one like Arial at 13 pixels.
pub fn width_of(words: Str) -> F64 {
  var width = 0.0
  for letter in words.chars {
    width += match letter {
      ' ' | '\'' | ',' | '.' | 'f' | 'i' | 'j' | 'l' | 't' | 'I' => 4.0
      'm' | 'w' | 'M' | 'W' | '%' | '@' | '…' => 13.0
      'a'..='z' | '0'..='9' => 7.4
      '\u{0}'..='\u{1f}' => 10.0  // These are drawn as U+FFFD.
      else => if unicode.is_lower(letter) { 8.0 } else { 10.0 * F64(unicode.char_width(letter)) }
    }
  }

  width
}

// Labels read alike if they differ only as a name may, or in ways that the picture doesn't show.
fn reading_of(words: Str) -> Text {
  written: Html = "{words}"
  var visible = ""
  for letter in written.xml().chars {
    if not unicode.is_default_ignorable(letter) { visible.push_char(letter) }
  }

  sheet.key_of(unicode.words(visible).join(" ").replace(" …", "…"))
}

// Puts a plain space wherever a row may end: between words, and inside any that's too wide for one.
fn with_breaks(name: Str) -> Text {
  spaced = unicode.words(name).join(" ")
  var words = "", width = 0.0
  for letter in unicode.graphemes(spaced) {
    width = if letter == " " { 0.0 } else { width + width_of(letter) }
    if width > row_widths[0] {
      words.push(' ')
      width = width_of(letter)
    }

    words.add(letter)
  }

  words
}

// Returns each dish's name cut short, or whole if another's would read like that. Even whole names
// may read alike, as they do if one has a doubled space, and then all but the first get none.
pub fn words_for(names: [Text]) -> List<Text?> {
  cut = names.map(name => unicode.truncate(name, most_columns))
  alike = cut.group_by(words => reading_of(words))
  var chosen = List<Text?>(), taken = Set<Text>()
  for at, name in names {
    words = if alike[reading_of(cut[at])].size > 1 { with_breaks(name) } else { cut[at] }
    chosen.push(if taken.add(reading_of(words)) { words } else { none })
  }

  chosen
}

fn candidate(rows: [Text], width: F64, disc: Disc, gap: F64, direction: Int) -> Label {
  height = row_height * F64(rows.size)
  angle = tau * F64(direction) / 16.0
  (across, down) = (angle.cos(), angle.sin())
  leader = Segment {
    from: disc.center.moved(across, down, disc.radius),
    to: disc.center.moved(across, down, disc.radius + gap),
  }

  // The leader ends on the side or the corner of the label that faces the bubble.
  middle = leader.to.moved(across * width, down * height, 0.5 / max(across.abs(), down.abs()))
  corners = Segment {
    from: middle.moved(width, height, -0.5),
    to: middle.moved(width, height, 0.5),
  }

  Label { rows, area: corners.bounds(), leader }
}

fn Board.has_room_for(self, label: Label) -> Bool {
  area = label.area.grown(clearance)
  @frame.contains(area)
    and not @discs.any(disc => disc.overlaps(area))
    and not @reserved.any(other => other.overlaps(area))
    and not @labels.any(other => {
      other.area.overlaps(area) or other.leader.crosses(area) or label.leader.crosses(other.area)
    })
}

fn Board.detours(self, label: Label, own: Disc) -> Size {
  @discs.count(disc => disc != own and label.leader.enters(disc))
    + @divides.count(divide => divide.crosses(label.area))
}

// Labels the disc in the best free place, or returns false if there's none. Only words that are
// longer than a cut name are wrapped.
pub fn Board.add_label(edit self, words: Str, disc: Disc) -> Bool {
  if unicode.display_width(words) <= most_columns { return @add_rows([words], disc) }
  for width in row_widths {
    if @add_rows(wrapping.at_spaces(words, width, width_of), disc) { return true }
  }

  false
}

fn Board.add_rows(edit self, rows: [Text], disc: Disc) -> Bool {
  width = (rows.map(row => width_of(row)).max() else panic("a name isn't blank")) + 4.0
  var best: Label? = none, best_cost = F64.infinity()
  for gap in gaps {
    for direction in directions {
      if gap >= best_cost { break }
      label = candidate(rows, width, disc, gap, direction)
      if not @has_room_for(label) { continue }
      cost = gap + detour * F64(@detours(label, disc))
      if cost < best_cost { (best, best_cost) = (label, cost) }
    }
  }

  @labels.push(best else return false)
  true
}

// The words keep to the leader's side of their area, since the area is only an estimate.
pub fn Label.draw(self) -> Html {
  (side, x) = if @leader.to.x < @area.left + 1.0 {
    ("start", @area.left + 2.0)
  } else if @leader.to.x > @area.right - 1.0 {
    ("end", @area.right - 2.0)
  } else {
    ("middle", (@area.left + @area.right) / 2.0)
  }

  last = Spot { x, y: @area.bottom - 3.0 }
  rows = List.filled_by(@rows.size, at => {
    svg.text(side, last.moved(0.0, -row_height, F64(@rows.size - 1 - at)), @rows[at])
  })

  "<g class='label'>{svg.segment("leader", @leader)}{Html.join(rows)}</g>\n"
}
