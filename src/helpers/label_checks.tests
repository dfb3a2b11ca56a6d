// Checks the labels of a finished SVG, and their leaders.
import /src/geometry { Segment, Spot }
import /src/plot { frame }
import ./reading {
  between, disc_of, discs_in, dish_named_by, ends_of, groups, marks_in, number, rounding, rows_of,
}

// The rules for leaders, in pixels. They're stated again here, so that a slip in labels.stet can't
// change what it's checked against.
const own_marks_reach = 3.0
const other_marks_clearance = 4.0
const other_outline_clearance = 3.0
const same_outline = 4.0
const tiny_radius = 4.0
const dotted_radius = 7.0

// Returns how far a spot is from the nearest of some lines, or infinity if there are none. It's
// worked out here, since the labels are placed with Segment's own methods.
fn distance_from(spot: Spot, lines: [Segment]) -> F64 {
  distances = lines.map(line => {
    (across, down) = (line.to.x - line.from.x, line.to.y - line.from.y)
    along = (spot.x - line.from.x) * across + (spot.y - line.from.y) * down
    share = (along / (across * across + down * down)).clamp(0.0, 1.0)
    spot.distance_to(line.from.moved(across, down, share))
  })

  distances.min() else F64.infinity()
}

// The leader of a dish that has marks has to begin inside its quarter, within reach of those
// marks, and nearer to them than to any other's.
pub fn expect_leaders_at_own_marks(picture: Str) {
  dishes = groups(picture, "dish")
  for label in groups(picture, "label") {
    own = dish_named_by(label, dishes)
    if marks_in(own).is_empty() { continue }
    start = ends_of(label).from
    quarter = between(picture, "<rect class='quarter{own.cut('\'').0}'", ">")
    expect 0.0 < start.x - number(quarter, "x") < number(quarter, "width")
    expect 0.0 < start.y - number(quarter, "y") < number(quarter, "height")

    reach = distance_from(start, marks_in(own))
    expect reach < own_marks_reach + rounding
    expect dishes.all(dish => dish == own or distance_from(start, marks_in(dish)) > reach)
  }
}

// No leader may begin at another dish's marks, or touch one on its way and seem to end there.
pub fn expect_leaders_clear_of_other_marks(picture: Str) {
  least = other_marks_clearance - rounding
  dishes = groups(picture, "dish")
  for label in groups(picture, "label") {
    (own, leader) = (dish_named_by(label, dishes), ends_of(label))
    for mark in dishes.filter(dish => dish != own).flat_map(dish => marks_in(dish)) {
      expect distance_from(leader.from, [mark]) > least
      expect distance_from(mark.from, [leader]) > least and distance_from(mark.to, [leader]) > least
    }
  }
}

// Each leader has to begin at its own marks, or on its own bubble and clear of every outline that
// isn't much the same. The labels mustn't be cut or wrapped.
pub fn expect_plain_leaders(picture: Str) {
  expect_leaders_at_own_marks(picture)
  expect_leaders_clear_of_other_marks(picture)
  (dishes, discs) = (groups(picture, "dish"), discs_in(picture))
  for label in groups(picture, "label") {
    (own, start) = (disc_of(dish_named_by(label, dishes)), ends_of(label).from)
    reach = start.distance_to(own.center)
    expect label.contains("'dot'") == (own.radius >= dotted_radius)
    expect own.radius < dotted_radius or start == disc_of(label).center
    if own.radius >= tiny_radius {
      expect (reach - own.radius).abs() < rounding
      for other in discs {
        apart = own.center.distance_to(other.center) + (own.radius - other.radius).abs()
        clearance = (start.distance_to(other.center) - other.radius).abs()
        expect apart < same_outline + rounding or clearance >= other_outline_clearance - rounding
      }
    }
  }
}

// Each line of each label has to be in the frame, and cover no bubble and no other line.
pub fn expect_clear_labels(picture: Str) {
  discs = discs_in(picture)
  areas = groups(picture, "label").flat_map(label => rows_of(label).map(((_, area)) => area))
  for at, area in areas {
    expect frame.contains(area) and not discs.any(disc => disc.overlaps(area))
    expect not areas[..at].any(other => other.overlaps(area))
  }
}
