// Curves of equal daily profit, along which profit per plate times sales per day is constant.
import markup
import ./axis { RoundNumber }
import ./geometry { Spot }
import ./money { Currency }
import ./plot { Plot, frame }
import ./svg

// The curves are labeled where they leave the frame on the right, and crowd together toward the
// bottom. This is the least room between two labels.
const label_spacing = 14.0
const segments = 96

fn right_end(level: RoundNumber, scales: Plot) -> Spot {
  Spot { x: frame.right, y: scales.up.pixel(level.value() / scales.across.value(frame.right)) }
}

// Returns round amounts, from the largest whose curve is well inside the frame downward.
fn levels(scales: Plot) -> List<RoundNumber> {
  var level = axis.round_number_at_most(scales.across.high * scales.up.high)
  var found: List<RoundNumber> = [level]
  while right_end(level.smaller(), scales).y - right_end(level, scales).y >= label_spacing {
    level = level.smaller()
    found.push(level)
  }

  found
}

// Each step multiplies the profit by the same factor, so that the bend gets as many as the tails.
fn spots_along(level: RoundNumber, scales: Plot) -> List<Spot> {
  first = level.value() / scales.up.value(plot.below_names)
  last = scales.across.value(frame.right)
  List.filled_by(segments + 1, step => {
    profit = first * (last / first).pow(F64(step) / F64(segments))
    scales.spot(profit, level.value() / profit)
  })
}

pub fn draw(scales: Plot, currency: Currency) -> Html {
  var parts = List<Html>()
  for at, level in levels(scales) {
    points = svg.points(spots_along(level, scales))
    beside = right_end(level, scales).moved(6.0, 4.0)
    label = svg.text("level", beside, currency.show_round(level.value(), level.places()))
    parts.push("<g class='curve'><polyline points='{points}'/>{label}</g>\n")
    if at == 0 {
      parts.push(svg.text("level lead", beside.moved(0.0, -16.0), "Daily profit"))
    }
  }

  Html.join(parts)
}
