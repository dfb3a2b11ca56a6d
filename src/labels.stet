// Finds a place for each dish's name, where it covers no bubble and nothing else that's written.
import markup
import math { tau }
import unicode
import ./geometry { Area, Disc, Segment, Spot }
import ./svg

const height = 15.0
const most_columns = 32
const clearance = 2.0

// A label is tried this far from its bubble, in sixteenths of a turn clockwise from the right.
const gaps = [8.0, 20.0, 36.0, 56.0, 84.0, 120.0]
const directions = [0, 8, 12, 4, 14, 10, 2, 6, 15, 9, 1, 7, 13, 11, 3, 5]

// A label would rather be this much further away than have its leader run through another bubble,
// or lie across a line between quarters.
const detour = 40.0

// The leader is the thin line from the edge of the bubble to the label.
pub data Label { words: Text, area: Area, leader: Segment }

// What's in the picture so far.
pub data Board {
  frame: Area,
  discs: List<Disc>,
  reserved: List<Area>,
  divides: List<Segment>,
  labels: List<Label> = [],
}

// The viewer chooses the font, so this is a generous estimate for one like Arial at 13 pixels.
pub fn width_of(words: Str) -> F64 {
  var width = 0.0
  for letter in words.chars {
    width += match letter {
      ' ' | '\'' | ',' | '.' | 'f' | 'i' | 'j' | 'l' | 't' | 'I' => 4.0
      'm' | 'w' | 'M' | 'W' | '%' | '@' | '…' => 13.0
      'a'..='z' | '0'..='9' => 7.4
      else => if unicode.is_lower(letter) { 8.0 } else { 10.0 * F64(unicode.char_width(letter)) }
    }
  }

  width
}

fn candidate(words: Str, width: F64, disc: Disc, gap: F64, direction: Int) -> Label {
  angle = tau * F64(direction) / 16.0
  (across, down) = (angle.cos(), angle.sin())
  leader = Segment {
    from: disc.center.moved(across, down, disc.radius),
    to: disc.center.moved(across, down, disc.radius + gap),
  }

  // The leader ends on the side or the corner of the label that faces the bubble.
  middle = leader.to.moved(across * width, down * height, 0.5 / max(across.abs(), down.abs()))
  corners = Segment {
    from: middle.moved(width, height, -0.5),
    to: middle.moved(width, height, 0.5),
  }

  Label { words, area: corners.bounds(), leader }
}

fn Board.has_room_for(self, label: Label) -> Bool {
  area = label.area.grown(clearance)
  @frame.contains(area)
    and not @discs.any(disc => disc.overlaps(area))
    and not @reserved.any(other => other.overlaps(area))
    and not @labels.any(other => {
      other.area.overlaps(area) or other.leader.crosses(area) or label.leader.crosses(other.area)
    })
}

fn Board.detours(self, label: Label, own: Disc) -> Size {
  @discs.count(disc => disc != own and label.leader.enters(disc))
    + @divides.count(divide => divide.crosses(label.area))
}

// Labels the disc in the best free place, or returns false if there's none.
pub fn Board.add_label(edit self, name: Str, disc: Disc) -> Bool {
  words = unicode.truncate(name, most_columns)
  width = width_of(words) + 4.0
  var best: Label? = none, best_cost = F64.infinity()
  for gap in gaps {
    for direction in directions {
      if gap >= best_cost { break }
      label = candidate(words, width, disc, gap, direction)
      if not @has_room_for(label) { continue }
      cost = gap + detour * F64(@detours(label, disc))
      if cost < best_cost { (best, best_cost) = (label, cost) }
    }
  }

  @labels.push(best else return false)
  true
}

// The words keep to the leader's side of their area, since the area is only an estimate.
pub fn Label.draw(self) -> Html {
  (side, x) = if @leader.to.x < @area.left + 1.0 {
    ("start", @area.left + 2.0)
  } else if @leader.to.x > @area.right - 1.0 {
    ("end", @area.right - 2.0)
  } else {
    ("middle", (@area.left + @area.right) / 2.0)
  }

  words = svg.text(side, Spot { x, y: @area.bottom - 3.0 }, @words)
  "<g class='label'>{svg.segment("leader", @leader)}{words}</g>\n"
}
