// The chart's scales and its background: profit per plate runs across, and sales per day up.
import markup
import ./axis { Axis }
import ./geometry { Area, Segment, Spot }
import ./lettering
import ./quarters { Quarter }
import ./review { Comparison }
import ./svg

pub const frame = Area { left: 84.0, top: 96.0, right: 1104.0, bottom: 796.0 }

// The scales stop this far inside the frame, which leaves room for a whole bubble, and above and
// below for the quarters' names.
const side_margin = 64.0
const end_margin = 100.0

pub const below_names = frame.top + 52.0

// `crossing` is where the lines between the quarters meet.
pub data Plot { across: Axis, up: Axis, crossing: Spot }

pub fn of(compared: Comparison) -> Plot {
  line = compared.currency.amount(compared.lines.profitable_from)
  var least = 0.0, most = line, best_sales = 0.0
  for plate in compared.plates {
    for profit in [
      plate.profit(),
      if compared.move_of(plate) is none { 0 } else { plate.new_profit() },
    ] {
      least = min(least, compared.currency.amount(profit))
      most = max(most, compared.currency.amount(profit))
    }

    best_sales = max(best_sales, plate.sales_per_day().to_float())
  }

  // Each side of the line gets at least a sixth of the scale, so that its name fits.
  across = Axis {
    low: min(least, line - (most - line) / 5.0),
    high: max(most, line + (line - least) / 5.0),
    start: frame.left + side_margin,
    end: frame.right - side_margin,
  }

  up = Axis {
    low: 0.0,
    high: best_sales,
    start: frame.bottom - end_margin,
    end: frame.top + end_margin,
  }

  crossing = Spot { x: across.pixel(line), y: up.pixel(compared.lines.popular_from.to_float()) }
  Plot { across, up, crossing }
}

pub fn Plot.spot(self, profit: F64, sales_per_day: F64) -> Spot {
  Spot { x: @across.pixel(profit), y: @up.pixel(sales_per_day) }
}

pub fn Plot.area_of(self, quarter: Quarter) -> Area {
  (left, right) = if quarter.is_profitable {
    (@crossing.x, frame.right)
  } else {
    (frame.left, @crossing.x)
  }

  (top, bottom) = if quarter.is_popular {
    (frame.top, @crossing.y)
  } else {
    (@crossing.y, frame.bottom)
  }

  Area { left, top, right, bottom }
}

table advice(quarter: Quarter) -> Str {
  :star      => "Sell well and earn well: keep them"
  :workhorse => "Sell well, earn little: cut costs"
  :puzzle    => "Earn well, sell little: promote them"
  :dog       => "Sell little, earn little: rethink them"
}

// The outer corner of a quarter, where its name goes.
fn name_area(quarter: Quarter) -> Area {
  left = if quarter.is_profitable { frame.right - 204.0 } else { frame.left + 12.0 }
  top = if quarter.is_popular { frame.top + 8.0 } else { frame.bottom - 46.0 }
  Area { left, top, right: left + 192.0, bottom: top + 38.0 }
}

fn draw_name(quarter: Quarter) -> Html {
  area = name_area(quarter)
  (x, side) = if quarter.is_profitable { (area.right, "end") } else { (area.left, "start") }
  Html.join([
    svg.text("name {quarter.name} {side}", Spot { x, y: area.top + 17.0 }, "{quarter.title}s"),
    svg.text("advice {quarter.name} {side}", Spot { x, y: area.top + 34.0 }, advice(quarter)),
  ])
}

fn upright(x: F64) -> Segment {
  Segment { from: Spot { x, y: frame.top }, to: Spot { x, y: frame.bottom } }
}

fn level(y: F64) -> Segment {
  Segment { from: Spot { x: frame.left, y }, to: Spot { x: frame.right, y } }
}

fn Plot.draw_scales(self, compared: Comparison) -> Html {
  var parts = List<Html>()
  profits = @across.ticks(frame.right)
  for profit in profits.values {
    x = @across.pixel(profit)
    parts.push(
      if profit == 0.0 {
        svg.line("zero", Spot { x, y: below_names }, @spot(0.0, 0.0))
      } else {
        svg.segment("grid", upright(x))
      }
    )
    words = compared.currency.show_round(profit, profits.places)
    parts.push(svg.text("tick middle", Spot { x, y: frame.bottom + 20.0 }, words))
  }

  rates = @up.ticks(below_names)
  for rate in rates.values {
    y = @up.pixel(rate)
    parts.push(svg.segment(if rate == 0.0 { "zero" } else { "grid" }, level(y)))
    parts.push(
      svg.text("tick end", Spot { x: frame.left - 8.0, y: y + 4.0 }, rate.to_fixed(rates.places))
    )
  }

  below = Spot { x: (frame.left + frame.right) / 2.0, y: frame.bottom + 44.0 }
  parts.push(svg.text("axis middle", below, "Profit per plate"))
  beside = Spot { x: -(frame.top + frame.bottom) / 2.0, y: 32.0 }
  parts.push(
    "<g transform='rotate(-90)'>{svg.text("axis middle", beside, "Sales per day on the menu")}</g>\n"
  )
  Html.join(parts)
}

fn popular_caption(compared: Comparison) -> Text {
  "popular from {compared.lines.popular_from.to_fixed(2)} a day"
}

fn Plot.caption_spot(self) -> Spot { Spot { x: frame.left + 8.0, y: @crossing.y - 7.0 } }

// Returns where there's writing inside the frame.
pub fn Plot.written_areas(self, compared: Comparison) -> List<Area> {
  caption_end = @caption_spot().moved(lettering.width_of(popular_caption(compared)), -12.0)
  caption = Segment { from: @caption_spot(), to: caption_end }.bounds()
  Quarter.all.map(quarter => name_area(quarter)) + [caption]
}

// Returns the lines between the quarters.
pub fn Plot.divides(self) -> List<Segment> { [upright(@crossing.x), level(@crossing.y)] }

pub fn Plot.draw(self, compared: Comparison) -> Html {
  profitable = "profitable from {compared.currency.show(compared.lines.profitable_from)}"
  Html.join([
    Html.join(
      Quarter.all.map(quarter => svg.rectangle("quarter {quarter.name}", @area_of(quarter)))
    ),
    @draw_scales(compared),
    Html.join(@divides().map(divide => svg.segment("divide", divide))),
    svg.text("caption middle", Spot { x: @crossing.x, y: frame.top - 7.0 }, profitable),
    svg.text("caption", @caption_spot(), popular_caption(compared)),
    Html.join(Quarter.all.map(quarter => draw_name(quarter))),
  ])
}
