// Curves of equal daily profit, along which profit per plate times sales per day is constant.
import markup
import ./axis { RoundNumber }
import ./geometry { Spot }
import ./plot { Plot, frame }
import ./review { Comparison }
import ./svg

// The curves are labeled where they leave the frame on the right, and crowd together toward the
// bottom. This is the least room between two labels.
const label_spacing = 14.0
const segments = 96

// Even if they crowd together, there are enough curves for some to pass among the dishes.
const fewest_curves = 3

fn right_end(level: RoundNumber, scales: Plot) -> Spot {
  Spot { x: frame.right, y: scales.up.pixel(level.value() / scales.across.value(frame.right)) }
}

fn best_daily_profit(compared: Comparison) -> F64 {
  coin = compared.currency.coin_value()
  compared.plates.map(plate => plate.point().daily_profit().times(coin).to_float()).max()
    else panic("something was sold")
}

// Returns round amounts, from the largest downward. Each curve is well inside the frame, and only
// the first may be above `best`.
fn levels(scales: Plot, best: F64) -> List<RoundNumber> {
  var level = axis.round_number_at_most(scales.across.high * scales.up.high)
  if best <= 0.0 { return [level] }
  if level.value() > best { level = axis.round_number_at_least(best) }

  var found: List<RoundNumber> = [level]
  while found.size < fewest_curves
      or right_end(level.smaller(), scales).y - right_end(level, scales).y >= label_spacing {
    level = level.smaller()
    found.push(level)
  }

  found
}

// Each step multiplies the profit by the same factor, so that the bend gets as many as the tails.
fn spots_along(level: RoundNumber, scales: Plot) -> List<Spot> {
  first = level.value() / scales.up.value(plot.below_names)
  last = scales.across.value(frame.right)
  List.filled_by(segments + 1, step => {
    profit = first * (last / first).pow(F64(step) / F64(segments))
    scales.spot(profit, level.value() / profit)
  })
}

pub fn draw(compared: Comparison, scales: Plot) -> Html {
  var parts = List<Html>(), free_from = frame.top
  for at, level in levels(scales, best_daily_profit(compared)) {
    points = svg.points(spots_along(level, scales))

    // A label that has to move down is joined to its curve.
    end = right_end(level, scales)
    middle = Spot { x: end.x + 5.0, y: max(end.y, free_from) }
    free_from = middle.y + label_spacing
    joint: Html = if middle.y > end.y { svg.line("joint", end, middle) } else { "" }

    beside = middle.moved(1.0, 4.0)
    label = svg.text("level", beside, compared.currency.show_round(level.value(), level.places()))
    parts.push("<g class='curve'><polyline points='{points}'/>{joint}{label}</g>\n")
    if at == 0 {
      parts.push(svg.text("level lead", beside.moved(0.0, -16.0), "Daily profit"))
    }
  }

  Html.join(parts)
}
