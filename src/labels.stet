// Finds a place for each dish's name, where it covers no bubble and nothing else that's written.
import markup
import math { tau }
import unicode
import ./geometry { Area, Disc, Segment, Spot }
import ./label_words
import ./lettering
import ./svg

const row_height = 15.0
const clearance = 2.0

// A name that's given whole is wrapped to the first of these widths for which there's room.
const row_widths = [lettering.widest_word, 220.0, 120.0]

// A label is tried this far from its bubble, in 32nds of a turn clockwise from the right.
const gaps = [8.0, 20.0, 36.0, 56.0, 84.0, 120.0]

const directions = [
  0, 16, 24, 8, 28, 20, 4, 12, 30, 18, 2, 14, 26, 22, 6, 10,
  31, 17, 1, 15, 29, 19, 3, 13, 27, 21, 5, 11, 25, 23, 7, 9,
]

// A label would rather be this much further away than have its leader run through another bubble,
// or lie across a line between quarters, or have a tiny bubble's leader leave its quarter.
const detour = 40.0

// A leader begins at a dot, which keeps this far from other outlines and leaders. That can't be
// asked of outlines that are within `same_outline` all the way round, so those count as one.
const dot_radius = 2.2
const dot_clearance = 3.0
const same_outline = 4.0

// The dot is left out below this radius, where it would hide too much of the bubble, or look like
// another dish beside a tiny one's marks.
const dotted_radius = 7.0

// A tiny bubble's leader begins within `mark_reach` of its marks, and this far inside its quarter.
// All of every leader keeps `mark_clearance` from other dishes' marks. That's more than the reach,
// so a leader's own marks are the nearest, and over half a mark's length, so it can't cross one.
const mark_reach = 3.0
const quarter_margin = 1.0
const mark_clearance = 4.0

// Where another bubble covers the outline, it's drawn again this far to each side of the dot.
const arc_radians = 0.45

// The leader is the thin line from the edge of the bubble, or from its marks, to the label.
// `is_covered` says that its dot is under a bubble that's drawn later.
pub data Label { rows: List<Text>, area: Area, bubble: Disc, leader: Segment, is_covered: Bool }

// A dish as the labels have to find it. Only a tiny bubble has `marks`, each of which runs outward.
// `extent` is the bubble together with any marks.
pub data Target { bubble: Disc, marks: List<Segment>, extent: Disc, quarter: Area }

// What's in the picture so far. `reserved` has the other writing and the arrows, and `divides` are
// the lines between the quarters.
pub data Board {
  frame: Area,
  targets: List<Target>,
  reserved: List<Area>,
  divides: List<Segment>,
  labels: List<Label> = [],
}

fn angle_of(direction: Int) -> F64 { tau * F64(direction) / 32.0 }

fn has_dot(bubble: Disc) -> Bool { bubble.radius >= dotted_radius }

fn Target.has_marks(self) -> Bool { not @marks.is_empty() }

fn Target.is_at_marks(self, start: Spot) -> Bool {
  @quarter.grown(-quarter_margin).contains(Segment { from: start, to: start }.bounds())
    and @marks.any(mark => mark.enters(Disc { center: start, radius: mark_reach }))
}

// Returns where a leader that leaves this way would begin, or none if it can't. One that doesn't
// reach the tips of a tiny bubble's marks goes in until it's level with their inner ends.
fn Target.leader_start(self, direction: Int) -> Spot? {
  (center, angle) = (@extent.center, angle_of(direction))
  (across, down) = (angle.cos(), angle.sin())
  edge = center.moved(across, down, @extent.radius)
  if not @has_marks() { return edge }
  levels = @marks.map(mark => (mark.from.x - center.x) * across + (mark.from.y - center.y) * down)
  inside = center.moved(across, down, levels.max() else panic("it has marks"))
  [edge, inside].first_where(start => @is_at_marks(start))
}

// Whether a leader that begins here couldn't be taken for another outline's. Outlines only count as
// one if it begins on its own, and not further in among its marks.
fn start_avoids_other_outlines(start: Spot, own: Disc, neighbors: [Disc]) -> Bool {
  dot = Disc { center: start, radius: dot_clearance }
  neighbors.all(disc => {
    not dot.crosses(disc)
      or (dot.crosses(own)
        and own.center.distance_to(disc.center) + (own.radius - disc.radius).abs() < same_outline)
  })
}

// Returns each direction in which a leader can leave, and where it would begin.
fn Board.ways_out(self, own: Target) -> List<(Int, Spot)> {
  reach = Disc { ..own.extent, radius: own.extent.radius + dot_clearance }
  neighbors =
    @targets.filter_map(other => if other.extent.touches(reach) { other.extent } else { none })
  directions.filter_map(direction => {
    start = try own.leader_start(direction)
    if start_avoids_other_outlines(start, own.extent, neighbors) {
      (direction, start)
    } else {
      none
    }
  })
}

// Returns the area that words of this size would cover, and their leader.
fn Target.place(
  self,
  width: F64,
  height: F64,
  gap: F64,
  direction: Int,
  start: Spot,
) -> (Area, Segment) {
  angle = angle_of(direction)
  (across, down) = (angle.cos(), angle.sin())
  leader = Segment { from: start, to: @extent.center.moved(across, down, @extent.radius + gap) }

  // The leader ends on the side or the corner of the label that faces the bubble.
  middle = leader.to.moved(across * width, down * height, 0.5 / max(across.abs(), down.abs()))
  corners = Segment {
    from: middle.moved(width, height, -0.5),
    to: middle.moved(width, height, 0.5),
  }

  (corners.bounds(), leader)
}

// Whether words in this area would be in the frame, and clear of all that's drawn in it. The
// targets come last, since a crowded plot has far more of them than of labels.
fn Board.words_cover_nothing(self, words: Area) -> Bool {
  area = words.grown(clearance)
  @frame.contains(area)
    and not @reserved.any(other => other.overlaps(area))
    and not @labels.any(other => other.area.overlaps(area) or other.leader.crosses(area))
    and not @targets.any(target => target.extent.overlaps(area))
}

// Whether a leader crosses no label's words, and neither it nor another runs past the other's
// start.
fn Board.leader_avoids_other_labels(self, leader: Segment) -> Bool {
  not @labels.any(other => {
    leader.crosses(other.area)
      or leader.enters(Disc { center: other.leader.from, radius: dot_clearance })
      or other.leader.enters(Disc { center: leader.from, radius: dot_clearance })
  })
}

// Whether a leader begins clear of the other tiny bubbles, and keeps off their marks.
fn Board.leader_avoids_other_tiny_bubbles(self, leader: Segment, own: Target) -> Bool {
  dot = Disc { center: leader.from, radius: dot_clearance }
  not @targets.any(other => {
    other.has_marks()
      and other != own
      and (dot.touches(other.bubble)
        or other.marks.any(mark => leader.is_near(mark, mark_clearance)))
  })
}

fn Board.detours(self, words: Area, leader: Segment, own: Target) -> Size {
  leaves_quarter = own.has_marks() and not own.quarter.contains(leader.bounds())
  @targets.count(other => leader.enters(other.extent) and other.extent != own.extent)
    + @divides.count(divide => divide.crosses(words))
    + if leaves_quarter { 1 } else { 0 }
}

// Whether a leader begins under a bubble that's drawn over its own.
fn Board.is_covered(self, start: Spot, own: Target) -> Bool {
  @targets.any(other => {
    other.extent.contains(start)
      and other.extent != own.extent
      and other.extent.radius <= own.extent.radius
  })
}

// Returns a label in the best free place, or none if there's no such place.
fn Board.best_label(self, rows: [Text], own: Target) -> Label? {
  width = (rows.map(row => lettering.width_of(row)).max() else panic("a name isn't blank")) + 4.0
  height = row_height * F64(rows.size)
  ways_out = @ways_out(own)
  var best: (Area, Segment)? = none, best_cost = F64.infinity()
  for gap in gaps {
    for (direction, start) in ways_out {
      if gap >= best_cost { break }
      (area, leader) = own.place(width, height, gap, direction, start)
      if not (@words_cover_nothing(area) and @leader_avoids_other_labels(leader)) { continue }
      cost = gap + detour * F64(@detours(area, leader, own))
      if cost < best_cost and @leader_avoids_other_tiny_bubbles(leader, own) {
        (best, best_cost) = ((area, leader), cost)
      }
    }
  }

  (area, leader) = try best
  is_covered = has_dot(own.bubble) and @is_covered(leader.from, own)
  Label { rows, area, bubble: own.bubble, leader, is_covered }
}

// Labels the target at this position, or returns false if there's no room. Only words that are
// longer than a cut name are wrapped.
pub fn Board.add_label(edit self, words: Str, at: Size) -> Bool {
  if unicode.display_width(words) <= label_words.most_columns { return @add_rows([words], at) }
  for width in row_widths {
    if @add_rows(lettering.wrap(words, width), at) { return true }
  }

  false
}

fn Board.add_rows(edit self, rows: [Text], at: Size) -> Bool {
  label = @best_label(rows, @targets[at]) else return false
  @labels.push(label)
  true
}

fn Label.draw_dot(self) -> Html {
  (center, dot) = (@bubble.center, @leader.from)
  circle = svg.circle("dot", dot, dot_radius)
  if not @is_covered { return circle }

  angle = (dot.y - center.y).atan2(dot.x - center.x)
  arc = List.filled_by(9, step => {
    turned = angle + arc_radians * F64(step - 4) / 4.0
    center.moved(turned.cos(), turned.sin(), @bubble.radius)
  })

  "<polyline class='arc' points='{svg.points(arc)}'/>{circle}"
}

// The words keep to the leader's side of their area, since the area is only an estimate.
pub fn Label.draw(self) -> Html {
  (side, x) = if @leader.to.x < @area.left + 1.0 {
    ("start", @area.left + 2.0)
  } else if @leader.to.x > @area.right - 1.0 {
    ("end", @area.right - 2.0)
  } else {
    ("middle", (@area.left + @area.right) / 2.0)
  }

  last = Spot { x, y: @area.bottom - 3.0 }
  rows = List.filled_by(@rows.size, at => {
    svg.text(side, last.moved(0.0, -row_height, F64(@rows.size - 1 - at)), @rows[at])
  })

  dot: Html = if has_dot(@bubble) { @draw_dot() } else { "" }
  "<g class='label'>{svg.segment("leader", @leader)}{dot}{Html.join(rows)}</g>\n"
}
