// Makes dishes and reviews for the tests of the picture, and reads the picture back.
import time { Date }
import ./geometry { Area, Disc, Segment, Spot }
import ./lettering
import ./money { Currency }
import ./plot { frame }
import ./review { Comparison, Plate, Review }
import ./sales { Tally }
import ./sheet { Sheet }

pub type Days = Int where 1 <= it <= 400

pub data Sample {
  price: u16,
  cost: u16,
  new_cost: u16,
  grill_seconds: u16,
  plates: u16,
  days: Days,
}

pub const plain = Sample {
  price: 900,
  cost: 300,
  new_cost: 300,
  grill_seconds: 60,
  plates: 10,
  days: 1,
}

// The dishes are called d0, d1 and so on. The first sells one plate more than its sample says,
// since a period in which nothing was sold is refused before there's a review.
pub fn comparison_of(first: Sample, others: [Sample]) -> Comparison {
  var plates = List<Plate>()
  for at, sample in [first] + others {
    plates.push(Plate {
      name: "d{at}",
      price: sample.price,
      cost: sample.cost,
      new_cost: sample.new_cost,
      grill_seconds: sample.grill_seconds,
      tally: Tally { plates: Int(sample.plates) + if at == 0 { 1 } else { 0 }, days: sample.days },
    })
  }

  review.compare(plates, Currency {})
}

// The plates already have their new costs, so the file of new prices is never read.
pub fn review_of(compared: Comparison) -> Review {
  open_days: List<Date> = [Date { year: 2026, month: 11, day: 6 }]
  Review {
    currency: compared.currency,
    open_days,
    plates: compared.plates,
    unjudged: [],
    judging: :together(compared),
    new_prices: :listed(Sheet { file: "new.csv", text: "" }),
  }
}

pub table Space | text: Str {
  ordinary      | " "
  tab           | "\t"
  no_break      | "\u{a0}"
  narrow        | "\u{202f}"
  figure        | "\u{2007}"
  ideographic   | "\u{3000}"
}

// Hands out runs of spaces in turn, and then begins again.
pub data Spaces { runs: List<List<Space>> }

pub fn Spaces.next_run(edit self) -> Text {
  run = @runs.pop() else return ""
  text = run.map(space => space.text).join("")
  @runs.insert(0, run)
  text
}

// Positions are written to a hundredth of a pixel, so a distance may read as up to this much off.
pub const rounding = 0.02

// Returns the text between the first `before` and the next `after`.
pub fn between(text: Str, before: Str, after: Str) -> Text {
  rest = text.cut_text(before).1 else panic("the picture lacks something")
  rest.cut_text(after).0
}

// Returns the first attribute with this name.
pub fn number(markup: Str, name: Str) -> F64 {
  between(markup, " {name}='", "'").to_float() else panic("that's not a number")
}

// Returns what's in each group whose class begins with `class`, from back to front.
pub fn groups(picture: Str, class: Str) -> List<Text> {
  picture.split_text("<g class='{class}").list()[1..].map(rest => Text(rest.cut_text("</g>").0))
}

// Returns each section's part of the page, from its name to its notes, and then the rest of the
// page.
pub fn parts_of(picture: Str) -> List<Text> {
  picture.split_text("<line class='rule'").list()[1..].map(part => Text(part))
}

pub fn bubble_of(picture: Str, name: Str) -> Text {
  groups(picture, "dish").first_where(group => group.contains("<title>{name}:"))
    else panic("that dish isn't drawn")
}

// Returns each line of a label, and the area that it's likely to cover.
pub fn rows_of(label: Str) -> List<(Text, Area)> {
  label.split_text("<text class=").list()[1..].map(row => {
    words = between(row, ">", "<")
    (size, y) = (lettering.width_of(words), number(row, "y"))
    before = match between(row, "'", "'")[..] {
      "start" => 0.0
      "middle" => 0.5
      else => 1.0
    }

    left = number(row, "x") - before * size
    (words, Area { left, top: y - 11.0, right: left + size, bottom: y + 3.0 })
  })
}

pub fn discs_in(picture: Str) -> List<Disc> {
  groups(picture, "dish").map(group => Disc {
    center: Spot { x: number(group, "cx"), y: number(group, "cy") },
    radius: number(group, "r"),
  })
}

// Returns the first line in some markup.
fn ends_of(markup: Str) -> Segment {
  Segment {
    from: Spot { x: number(markup, "x1"), y: number(markup, "y1") },
    to: Spot { x: number(markup, "x2"), y: number(markup, "y2") },
  }
}

pub fn marks_in(group: Str) -> List<Segment> {
  group.split_text("<line class='mark'").list()[1..].map(mark => ends_of(mark))
}

// Returns how far a spot is from the nearest of some lines, or infinity if there are none.
fn distance_from(spot: Spot, lines: [Segment]) -> F64 {
  distances = lines.map(line => {
    (across, down) = (line.to.x - line.from.x, line.to.y - line.from.y)
    along = (spot.x - line.from.x) * across + (spot.y - line.from.y) * down
    share = (along / (across * across + down * down)).clamp(0.0, 1.0)
    spot.distance_to(line.from.moved(across, down, share))
  })

  distances.min() else F64.infinity()
}

// The rules for leaders, in pixels. They're stated again here, so that a slip in labels.stet can't
// change what it's checked against.
const own_marks_reach = 3.0
const other_marks_clearance = 4.0
const other_outline_clearance = 3.0
const same_outline = 4.0
const tiny_radius = 4.0
const dotted_radius = 7.0

// Returns the group of the dish that a label names. The label mustn't be cut or wrapped.
fn dish_named_by(label: Str, dishes: [Text]) -> Text {
  dishes.first_where(dish => dish.contains("<title>{rows_of(label)[0].0}:"))
    else panic("a label is a dish's name")
}

// The leader of a dish that has marks has to begin inside its quarter, within reach of those
// marks, and nearer to them than to any other's.
pub fn expect_leaders_at_own_marks(picture: Str) {
  dishes = groups(picture, "dish")
  for label in groups(picture, "label") {
    own = dish_named_by(label, dishes)
    if marks_in(own).is_empty() { continue }
    start = ends_of(label).from
    quarter = between(picture, "<rect class='quarter{own.cut('\'').0}'", ">")
    expect 0.0 < start.x - number(quarter, "x") < number(quarter, "width")
    expect 0.0 < start.y - number(quarter, "y") < number(quarter, "height")

    reach = distance_from(start, marks_in(own))
    expect reach < own_marks_reach + rounding
    expect dishes.all(dish => dish == own or distance_from(start, marks_in(dish)) > reach)
  }
}

// No leader may begin at another dish's marks, or touch one on its way and seem to end there.
pub fn expect_leaders_clear_of_other_marks(picture: Str) {
  least = other_marks_clearance - rounding
  dishes = groups(picture, "dish")
  for label in groups(picture, "label") {
    (own, leader) = (dish_named_by(label, dishes), ends_of(label))
    for mark in dishes.filter(dish => dish != own).flat_map(dish => marks_in(dish)) {
      expect distance_from(leader.from, [mark]) > least
      expect distance_from(mark.from, [leader]) > least and distance_from(mark.to, [leader]) > least
    }
  }
}

// Each leader has to begin at its own marks, or on its own bubble and clear of every outline that
// isn't much the same. The labels mustn't be cut or wrapped.
pub fn expect_plain_leaders(picture: Str) {
  expect_leaders_at_own_marks(picture)
  expect_leaders_clear_of_other_marks(picture)
  (dishes, discs) = (groups(picture, "dish"), discs_in(picture))
  for label in groups(picture, "label") {
    at = dishes.find_where(dish => dish.contains("<title>{rows_of(label)[0].0}:"))
      else panic("a label is a dish's name")
    (own, start) = (discs[at], Spot { x: number(label, "x1"), y: number(label, "y1") })
    reach = start.distance_to(own.center)
    expect label.contains("'dot'") == (own.radius >= dotted_radius)
    expect own.radius < dotted_radius
      or start == Spot { x: number(label, "cx"), y: number(label, "cy") }
    if own.radius >= tiny_radius {
      expect (reach - own.radius).abs() < rounding
      for other in discs {
        apart = own.center.distance_to(other.center) + (own.radius - other.radius).abs()
        clearance = (start.distance_to(other.center) - other.radius).abs()
        expect apart < same_outline + rounding or clearance >= other_outline_clearance - rounding
      }
    }
  }
}

// Each line of each label has to be in the frame, and cover no bubble and no other line.
pub fn expect_clear_labels(picture: Str) {
  discs = discs_in(picture)
  areas = groups(picture, "label").flat_map(label => rows_of(label).map(((_, area)) => area))
  for at, area in areas {
    expect frame.contains(area) and not discs.any(disc => disc.overlaps(area))
    expect not areas[..at].any(other => other.overlaps(area))
  }
}
