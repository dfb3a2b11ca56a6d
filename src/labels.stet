// Finds a place for each dish's name, where it covers no bubble and nothing else that's written.
import markup
import math { tau }
import unicode
import ./geometry { Area, Disc, Segment, Spot }
import ./label_words
import ./lettering
import ./svg

const row_height = 15.0
const clearance = 2.0

// A name that's given whole is wrapped to the first of these widths for which there's room.
const row_widths = [lettering.widest_word, 220.0, 120.0]

// A label is tried this far from its bubble, in 32nds of a turn clockwise from the right.
const gaps = [8.0, 20.0, 36.0, 56.0, 84.0, 120.0]

const directions = [
  0, 16, 24, 8, 28, 20, 4, 12, 30, 18, 2, 14, 26, 22, 6, 10,
  31, 17, 1, 15, 29, 19, 3, 13, 27, 21, 5, 11, 25, 23, 7, 9,
]

// A label would rather be this much further away than have its leader run through another bubble,
// or lie across a line between quarters, or have a tiny bubble's leader leave its quarter.
const detour = 40.0

// A leader begins at a dot, which keeps this far from other outlines and leaders. That can't be
// asked of outlines that are within `same_outline` all the way round, so those count as one.
const dot_radius = 2.2
const dot_clearance = 3.0
const same_outline = 4.0

// A tiny bubble's leader begins within `mark_reach` of its marks, and this far inside its quarter.
// All of every leader keeps `mark_clearance` from other dishes' marks. That's more than the reach,
// so a leader's own marks are the nearest, and over half a mark's length, so it can't cross one.
const mark_reach = 3.0
const quarter_margin = 1.0
const mark_clearance = 4.0

// Where another bubble covers the outline, it's drawn again this far to each side of the dot.
const arc_radians = 0.45

// The leader is the thin line from the edge of the disc, or from the marks in it, to the label.
pub data Label {
  rows: List<Text>,
  area: Area,
  disc: Disc,
  leader: Segment,
  has_dot: Bool = true,
  is_covered: Bool = false,
}

// A tiny bubble. Each of its marks runs outward.
pub data Speck { disc: Disc, marks: List<Segment>, quarter: Area }

// What's in the picture so far. Among the `discs` is one around the marks of each speck.
pub data Board {
  frame: Area,
  discs: List<Disc>,
  specks: List<Speck> = [],
  reserved: List<Area>,
  divides: List<Segment>,
  labels: List<Label> = [],
}

fn angle_of(direction: Int) -> F64 { tau * F64(direction) / 32.0 }

fn Speck.is_reached_at(self, start: Spot) -> Bool {
  @quarter.grown(-quarter_margin).contains(Segment { from: start, to: start }.bounds())
    and @marks.any(mark => mark.enters(Disc { center: start, radius: mark_reach }))
}

// Returns where a leader that leaves the disc this way would begin, or none if it can't. If a
// speck's doesn't reach the marks' tips, it goes in until it's level with their inner ends.
fn leader_start(disc: Disc, speck: Speck?, direction: Int) -> Spot? {
  (center, angle) = (disc.center, angle_of(direction))
  (across, down) = (angle.cos(), angle.sin())
  edge = center.moved(across, down, disc.radius)
  own = speck else return edge
  levels =
    own.marks.map(mark => (mark.from.x - center.x) * across + (mark.from.y - center.y) * down)
  inside = center.moved(across, down, levels.max() else panic("a speck has marks"))
  [edge, inside].first_where(start => own.is_reached_at(start))
}

fn candidate(rows: [Text], width: F64, disc: Disc, gap: F64, direction: Int, start: Spot) -> Label {
  height = row_height * F64(rows.size)
  angle = angle_of(direction)
  (across, down) = (angle.cos(), angle.sin())
  leader = Segment { from: start, to: disc.center.moved(across, down, disc.radius + gap) }

  // The leader ends on the side or the corner of the label that faces the bubble.
  middle = leader.to.moved(across * width, down * height, 0.5 / max(across.abs(), down.abs()))
  corners = Segment {
    from: middle.moved(width, height, -0.5),
    to: middle.moved(width, height, 0.5),
  }

  Label { rows, area: corners.bounds(), disc, leader }
}

fn Board.has_room_for(self, label: Label) -> Bool {
  area = label.area.grown(clearance)
  @frame.contains(area)
    and not @discs.any(disc => disc.overlaps(area))
    and not @reserved.any(other => other.overlaps(area))
    and not @labels.any(other => {
      other.area.overlaps(area)
        or other.leader.crosses(area)
        or label.leader.crosses(other.area)
        or label.leader.enters(Disc { center: other.leader.from, radius: dot_clearance })
    })
}

// Whether a leader that begins here couldn't be taken for another outline's. Outlines only count as
// one if it begins on its own, and not further in among its marks.
fn is_plain(start: Spot, own: Disc, neighbors: [Disc]) -> Bool {
  dot = Disc { center: start, radius: dot_clearance }
  neighbors.all(disc => {
    not dot.crosses(disc)
      or (dot.crosses(own)
        and own.center.distance_to(disc.center) + (own.radius - disc.radius).abs() < same_outline)
  })
}

// Whether a leader begins clear of other leaders and tiny bubbles, and keeps off others' marks.
fn Board.is_clear(self, leader: Segment, speck: Speck?) -> Bool {
  dot = Disc { center: leader.from, radius: dot_clearance }
  not @labels.any(other => other.leader.enters(dot)) and not @specks.any(other => {
    other != speck
      and (dot.touches(other.disc) or other.marks.any(mark => leader.is_near(mark, mark_clearance)))
  })
}

fn Board.detours(self, label: Label, speck: Speck?) -> Size {
  leaves_quarter = speck is some(own) and not own.quarter.contains(label.leader.bounds())
  @discs.count(disc => disc != label.disc and label.leader.enters(disc))
    + @divides.count(divide => divide.crosses(label.area))
    + if leaves_quarter { 1 } else { 0 }
}

// Labels the disc in the best free place, or returns false if there's none. `speck` is the tiny
// bubble, if the disc is the one around its marks. Only words that are longer than a cut name are
// wrapped.
pub fn Board.add_label(
  edit self,
  words: Str,
  disc: Disc,
  has_dot: Bool = true,
  speck: Speck? = none,
) -> Bool {
  if unicode.display_width(words) <= label_words.most_columns {
    return @add_rows([words], disc, has_dot, speck)
  }

  for width in row_widths {
    if @add_rows(lettering.wrap(words, width), disc, has_dot, speck) { return true }
  }

  false
}

fn Board.add_rows(edit self, rows: [Text], disc: Disc, has_dot: Bool, speck: Speck?) -> Bool {
  width = (rows.map(row => lettering.width_of(row)).max() else panic("a name isn't blank")) + 4.0
  neighbors =
    @discs.filter(other => other.touches(Disc { ..disc, radius: disc.radius + dot_clearance }))
  ways_out = directions.filter_map(direction => {
    start = try leader_start(disc, speck, direction)
    if is_plain(start, disc, neighbors) { (direction, start) } else { none }
  })

  var best: Label? = none, best_cost = F64.infinity()
  for gap in gaps {
    for (direction, start) in ways_out {
      if gap >= best_cost { break }
      label = candidate(rows, width, disc, gap, direction, start)
      if not @has_room_for(label) { continue }
      cost = gap + detour * F64(@detours(label, speck))
      if cost < best_cost and @is_clear(label.leader, speck) { (best, best_cost) = (label, cost) }
    }
  }

  label = best else return false
  is_covered = @discs.any(
    other => other != disc and other.radius <= disc.radius and other.contains(label.leader.from)
  )
  @labels.push(Label { ..label, has_dot, is_covered })
  true
}

fn Label.draw_dot(self) -> Html {
  (center, dot) = (@disc.center, @leader.from)
  circle = svg.circle("dot", dot, dot_radius)
  if not @is_covered { return circle }

  angle = (dot.y - center.y).atan2(dot.x - center.x)
  arc = List.filled_by(9, step => {
    turned = angle + arc_radians * F64(step - 4) / 4.0
    center.moved(turned.cos(), turned.sin(), @disc.radius)
  })

  "<polyline class='arc' points='{svg.points(arc)}'/>{circle}"
}

// The words keep to the leader's side of their area, since the area is only an estimate.
pub fn Label.draw(self) -> Html {
  (side, x) = if @leader.to.x < @area.left + 1.0 {
    ("start", @area.left + 2.0)
  } else if @leader.to.x > @area.right - 1.0 {
    ("end", @area.right - 2.0)
  } else {
    ("middle", (@area.left + @area.right) / 2.0)
  }

  last = Spot { x, y: @area.bottom - 3.0 }
  rows = List.filled_by(@rows.size, at => {
    svg.text(side, last.moved(0.0, -row_height, F64(@rows.size - 1 - at)), @rows[at])
  })

  dot: Html = if @has_dot { @draw_dot() } else { "" }
  "<g class='label'>{svg.segment("leader", @leader)}{dot}{Html.join(rows)}</g>\n"
}
