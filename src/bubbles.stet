// A bubble for each dish, whose area is its grill time.
import markup
import ./geometry { Disc, Spot }
import ./plot { Plot }
import ./review { Plate, Review }
import ./svg { px }

pub const largest_radius = 52.0

// A bubble below this radius is too easy to miss. Enlarging it would misstate its grill time, so it
// gets four marks that point at it.
const tiny_radius = 4.0
const marks_radius = 9.0

pub data Bubble { plate: Plate, center: Spot, radius: F64 }

pub fn most_grill_minutes(found: Review) -> F64 {
  var most = 0.0
  for plate in found.plates { most = max(most, plate.grill_minutes_per_day().to_float()) }
  most
}

pub fn radius_for(minutes: F64, most_minutes: F64) -> F64 {
  if minutes == 0.0 { 0.0 } else { largest_radius * (minutes / most_minutes).sqrt() }
}

// Returns the largest first, so that drawing them in order never puts one over a smaller one.
pub fn of(found: Review, scales: Plot) -> List<Bubble> {
  claim is_permutation(result.map(bubble => bubble.plate), found.plates)

  most = most_grill_minutes(found)
  var bubbles = List<Bubble>()
  for at, plate in found.plates {
    invariant bubbles.map(bubble => bubble.plate) == found.plates[..at]

    bubbles.push(Bubble {
      plate,
      center: scales.spot(found.currency.amount(plate.profit()), plate.sales_per_day().to_float()),
      radius: radius_for(plate.grill_minutes_per_day().to_float(), most),
    })
  }

  bubbles.sorted_by(bubble => -bubble.radius)
}

// The bubble together with its marks, if it has any.
pub fn Bubble.extent(self) -> Disc {
  Disc { center: @center, radius: if @radius < tiny_radius { marks_radius } else { @radius } }
}

// The radius is written in full, since rounding it would distort the smallest areas.
pub fn draw_shape(center: Spot, radius: F64) -> Html {
  (x, y, r) = (px(center.x), px(center.y), "{radius}")
  class = if radius < tiny_radius { "tiny" } else { "bubble" }
  var shape: Html = "<circle class='{class}' cx='{x}' cy='{y}' r='{r}'/>"
  if radius < tiny_radius {
    // The marks slant, since level or upright ones could lie along an arrow or a dividing line.
    slant = 0.5.sqrt()
    for (across, down) in [(slant, slant), (-slant, slant), (-slant, -slant), (slant, -slant)] {
      shape.add(
        svg.line(
          "mark",
          center.moved(across, down, tiny_radius),
          center.moved(across, down, marks_radius),
        )
      )
    }
  }

  shape
}

pub fn Bubble.draw(self, found: Review) -> Html {
  quarter = found.quarter_of(@plate)
  tooltip = "{@plate.name}: {found.describe(@plate)}"
  "<g class='dish {quarter.name}'><title>{tooltip}</title>{draw_shape(@center, @radius)}</g>\n"
}
