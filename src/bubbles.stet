// A bubble for each dish, whose area is its grill time.
import markup
import ./geometry { Disc, Segment, Spot }
import ./labels { Target }
import ./plot { Plot }
import ./review { Comparison, Plate }
import ./sentences
import ./svg { px }

pub const largest_radius = 52.0

// A bubble below this radius is too easy to miss. Enlarging it would misstate its grill time, so it
// gets four marks that point at it.
const tiny_radius = 4.0
const mark_length = 5.0

// Marks come in patterns, so that tiny bubbles in one place can each have their own. The patterns
// take these angles in turn. The innermost ring has room for one pattern, and each of the others
// for three. They all slant, since level or upright marks could lie along an arrow or a dividing
// line.
const mark_degrees = [45.0, 22.5, 67.5]
const ring_spacing = 7.0

// `pattern` only matters if the bubble is tiny.
pub data Bubble { plate: Plate, center: Spot, radius: F64, pattern: Size }

pub fn most_grill_minutes(plates: [Plate]) -> F64 {
  var most = 0.0
  for plate in plates { most = max(most, plate.grill_minutes_per_day().to_float()) }
  most
}

pub fn radius_for(minutes: F64, most_minutes: F64) -> F64 {
  if minutes == 0.0 { 0.0 } else { largest_radius * (minutes / most_minutes).sqrt() }
}

// Returns the first pattern that no tiny bubble near this spot has.
fn free_pattern(center: Spot, others: [Bubble]) -> Size {
  near = Disc { center, radius: mark_length }
  var taken = Set<Size>()
  for other in others {
    if other.is_tiny() and near.contains(other.center) { _ = taken.add(other.pattern) }
  }

  var pattern: Size = 0
  while taken.has(pattern) { pattern += 1 }
  pattern
}

// How far from the bubble's center a pattern's marks begin.
fn marks_start(pattern: Size) -> F64 {
  tiny_radius + ring_spacing * F64(pattern.ceil_div(mark_degrees.size))
}

fn marks_around(center: Spot, pattern: Size) -> List<Segment> {
  List.filled_by(4, side => {
    angle = (mark_degrees[pattern % mark_degrees.size] + 90.0 * F64(side)).to_radians()
    inner = center.moved(angle.cos(), angle.sin(), marks_start(pattern))
    Segment { from: inner, to: inner.moved(angle.cos(), angle.sin(), mark_length) }
  })
}

// Returns the largest first, so that drawing them in order never puts one over a smaller one.
pub fn of(compared: Comparison, scales: Plot, most_minutes: F64) -> List<Bubble> {
  claim is_permutation(result.map(bubble => bubble.plate), compared.plates)

  var bubbles = List<Bubble>()
  for at, plate in compared.plates {
    invariant bubbles.map(bubble => bubble.plate) == compared.plates[..at]

    center = scales.spot(compared.currency.amount(plate.profit()), plate.sales_per_day().to_float())
    bubbles.push(Bubble {
      plate,
      center,
      radius: radius_for(plate.grill_minutes_per_day().to_float(), most_minutes),
      pattern: free_pattern(center, bubbles),
    })
  }

  bubbles.sorted_by(bubble => -bubble.radius)
}

pub fn Bubble.is_tiny(self) -> Bool { @radius < tiny_radius }

// Returns what a label needs to know of the bubble.
pub fn Bubble.target(self, compared: Comparison, scales: Plot) -> Target {
  bubble = Disc { center: @center, radius: @radius }
  quarter = scales.area_of(compared.quarter_of(@plate))
  if not @is_tiny() { return Target { bubble, marks: [], extent: bubble, quarter } }
  Target {
    bubble,
    marks: marks_around(@center, @pattern),
    extent: Disc { center: @center, radius: marks_start(@pattern) + mark_length },
    quarter,
  }
}

// The radius is written in full, since rounding it would distort the smallest areas. So would an
// outline of full width, so a tiny bubble's shrinks with it.
pub fn draw_shape(center: Spot, radius: F64, pattern: Size = 0) -> Html {
  (x, y, r, outline) = (px(center.x), px(center.y), "{radius}", px(min(radius / tiny_radius, 1.0)))
  var shape: Html = "<circle class='bubble' cx='{x}' cy='{y}' r='{r}' stroke-width='{outline}'/>"
  if radius < tiny_radius {
    for mark in marks_around(center, pattern) { shape.add(svg.segment("mark", mark)) }
  }

  shape
}

pub fn Bubble.draw(self, compared: Comparison) -> Html {
  quarter = compared.quarter_of(@plate)
  tooltip = sentences.dish_figures(compared, @plate)
  "<g class='dish {quarter.name}'><title>{tooltip}</title>{draw_shape(@center, @radius, @pattern)}</g>\n"
}
