// These tests read the finished SVG, since that's what the owner sees.
import unicode
import ./geometry { Disc, Segment }
import ./helpers/label_checks
import ./helpers/reading {
  between, bubble_of, crossing_in, discs_in, groups, marks_in, number, parts_of, rounding, rows_of,
}
import ./helpers/samples { Sample, comparison_of, plain, review_of }
import ./quarters { Quarter }
import ./plot
import ./review { Plate }
import ./sheet

fn chart_of(compared: Comparison) -> Text { as_svg(review_of(compared)) }

fn plate_in(group: Str, compared: Comparison) -> Plate {
  name = between(group, "<title>", ":")
  compared.plates.first_where(plate => plate.name == name) else panic("there's no such dish")
}

fn grill_time(plate: Plate) -> F64 {
  F64(plate.grill_seconds * plate.tally.plates) / F64(plate.tally.days)
}

test "a bubble's area is proportional to its grill time" (first: Sample, others: List<Sample>) {
  compared = comparison_of(first, others)
  drawn = groups(chart_of(compared), "dish")
  (most_time, most_area) = (grill_time(plate_in(drawn[0], compared)), number(drawn[0], "r").powi(2))
  expect (most_area > 0.0) == compared.plates.any(plate => grill_time(plate) > 0.0)
  for group in drawn {
    expected = grill_time(plate_in(group, compared)) * most_area
    expect (number(group, "r").powi(2) * most_time - expected).abs() <= expected * 1e-12
  }
}

test "every dish is drawn whole, over any larger one, and marked if it's tiny" (
  first: Sample,
  others: List<Sample>,
) {
  compared = comparison_of(first, others)
  drawn = groups(chart_of(compared), "dish")
  expect drawn.map(group => plate_in(group, compared).name).sorted()
    == compared.plates.map(plate => plate.name).sorted()
  expect drawn.map(group => -number(group, "r")).is_sorted()
  for group in drawn {
    (x, y, radius) = (number(group, "cx"), number(group, "cy"), number(group, "r"))
    expect frame.left < x - radius and x + radius < frame.right
    expect frame.top < y - radius and y + radius < frame.bottom
    expect group.count("class='mark'") == if radius < 4.0 { 4 } else { 0 }
  }
}

// The band across the frame that a quarter's name and its advice lie in, whatever their width.
fn name_band(picture: Str, quarter: Quarter) -> Area {
  name = between(picture, "<text class='name {quarter.name} ", ">")
  advice = between(picture, "<text class='advice {quarter.name} ", ">")
  Area { ..frame, top: number(name, "y") - 17.0, bottom: number(advice, "y") + 4.0 }
}

fn expect_clear_names(picture: Str) {
  for disc in discs_in(picture) {
    expect not Quarter.all.any(quarter => disc.overlaps(name_band(picture, quarter).grown(1.0)))
  }
}

test "no bubble touches a quarter's name" (first: Sample, others: List<Sample>) {
  expect_clear_names(chart_of(comparison_of(first, others)))
}

test "a platter that's seldom sold, and fills the grill, stays clear of the names" {
  platter = Sample { ..plain, price: each(4000, 100), plates: 1, days: 30, grill_seconds: 3600 }
  expect_clear_names(chart_of(comparison_of(Sample { ..plain, plates: 90, grill_seconds: 0 }, [
    platter,
  ])))
}

test "a tiny bubble's marks are long enough to see, and slant toward it from four sides" {
  tiny = Sample { ..plain, grill_seconds: each(0, 1, 5) }
  group = groups(chart_of(comparison_of(Sample { ..plain, grill_seconds: 900 }, [tiny])), "dish")[1]
  (x, y) = (number(group, "cx"), number(group, "cy"))
  var sides = Set<(Bool, Bool)>()
  for mark in group.split_text("<line class='mark'").list()[1..] {
    inner = Spot { x: number(mark, "x1") - x, y: number(mark, "y1") - y }
    outer = Spot { x: number(mark, "x2") - x, y: number(mark, "y2") - y }
    expect number(group, "r") <= inner.x.hypot(inner.y) <= 5.0
    expect (outer.x - inner.x).hypot(outer.y - inner.y) >= 4.5
    expect (outer.x.abs() - outer.y.abs()).abs() <= rounding
    expect inner.x * outer.x > 0.0 and inner.y * outer.y > 0.0
    _ = sides.add((outer.x > 0.0, outer.y > 0.0))
  }

  expect sides.size == 4
}

// A mark is 1.5 pixels wide, so its middle is clear of any that keeps that far away.
fn is_clear_of(mark: Segment, others: [Segment]) -> Bool {
  middle = Spot { x: (mark.from.x + mark.to.x) / 2.0, y: (mark.from.y + mark.to.y) / 2.0 }
  not others.any(other => other.enters(Disc { center: middle, radius: 1.5 }))
}

type Nudge = Int where 0 <= it <= 15

test "no tiny dish's marks hide another's" (crowd: List<(Nudge, Nudge, Nudge)>) {
  // This dish makes a coin and a plate each about a pixel.
  largest = Sample { ..plain, price: 1192, plates: 499, grill_seconds: 900 }
  sides = crowd.map(((across, up, seconds)) => Sample {
    ..plain,
    price: u16(700 + across),
    plates: u16(150 + up),
    grill_seconds: u16(seconds),
  })

  marks = groups(chart_of(comparison_of(largest, sides)), "dish")[1..].map(group => marks_in(group))
  for at, own in marks {
    for other_at, others in marks {
      expect at == other_at or own.count(mark => is_clear_of(mark, others)) >= 2
    }
  }
}

// test/visible.py judges the style by painting it, but is skipped where there's no browser.
test "the style draws marks and outlines, and lets one bubble show through another" {
  picture = chart_of(comparison_of(plain, []))
  expect between(picture, "\n.mark \{ ", " }") == "stroke: #2b2622; stroke-width: 1.5"
  expect between(picture, "\n.bubble \{ ", " }") == "fill-opacity: 0.45; stroke: currentColor"
}

test "a bubble is on its quarter's side of both lines" (first: Sample, others: List<Sample>) {
  compared = comparison_of(first, others)
  picture = chart_of(compared)
  crossing = crossing_in(picture)
  for group in groups(picture, "dish") {
    quarter = compared.quarter_of(plate_in(group, compared))
    (x, y) = (number(group, "cx"), number(group, "cy"))
    expect group.starts_with(" {quarter.name}'")
    expect if quarter.is_profitable { x >= crossing.x } else { x <= crossing.x }
    expect if quarter.is_popular { y <= crossing.y } else { y >= crossing.y }
  }
}

test "a bubble lines up with the scales" {
  picture = chart_of(comparison_of(Sample { ..plain, plates: 39 }, [
    Sample { ..plain, price: 700, plates: 60, days: 3 },
  ]))
  second = groups(picture, "dish")[1]
  expect picture.contains(
    "<text class='tick middle' x='{between(second, "cx='", "'")}' y='816.00'>4<"
  )
  expect picture.contains("y='{svg.px(number(second, "cy") + 4.0)}'>20<")
}

test "a dish's name can't break the picture" {
  var compared = comparison_of(plain, [])
  compared.plates[0].name = "</title><b> & \u{1}"
  picture = chart_of(compared)
  expect picture.contains("&lt;b&gt; &amp; \u{fffd}") and not picture.contains("<b>")
}

fn level_of(curve: Str) -> F64 {
  between(curve.cut_text("<text").1 else "", ">", "<").to_float() else panic("it has a label")
}

test "at most one curve is above the best daily profit, and their labels keep apart" (
  first: Sample,
  others: List<Sample>,
) {
  compared = comparison_of(first, others)
  drawn = groups(chart_of(compared), "curve")
  above = drawn.count(curve => compared.plates.all(plate => {
    F64(plate.profit() * plate.tally.plates) / F64(100 * plate.tally.days) < level_of(curve)
  }))

  expect above <= 1
  for at in 1..drawn.size {
    expect number(drawn[at], "y") - number(drawn[at - 1], "y") >= 14.0 - rounding
    expect number(drawn[at], "y") < frame.bottom
  }
}

test "a dear platter and a cheap drink don't lift the curves above every dish" {
  tea = Sample { ..plain, price: 400, plates: 99 }
  platter = Sample { ..plain, price: 3300, plates: 1 }
  kebab = Sample { ..plain, price: 1330, plates: 20 }
  drawn = groups(chart_of(comparison_of(tea, [platter, kebab])), "curve")
  expect drawn.map(curve => level_of(curve)) == [500.0, 200.0, 100.0]
}

test "every point of a curve earns the daily profit on its label" (
  first: Sample,
  others: List<Sample>,
) {
  expect_true_curves(comparison_of(first, others))
}

test "curves are true even if they're within a pixel of both axes" {
  unsold = Sample { ..plain, price: 65_535, plates: 0 }
  given_away = Sample { ..plain, price: 300, plates: 65_535 }
  expect_true_curves(comparison_of(Sample { ..unsold, price: 301, days: 400 }, [
    unsold,
    given_away,
  ]))
}

fn expect_true_curves(compared: Comparison) {
  scales = plot.of(compared)
  drawn = groups(chart_of(compared), "curve")
  is_earning = compared.plates.any(plate => plate.profit() > 0 and plate.tally.plates > 0)
  expect if is_earning { drawn.size >= 3 } else { drawn.size == 1 }
  for curve in drawn {
    level = level_of(curve)
    for point in between(curve, "points='", "'").words() {
      [some(x), some(y)] =
        point.split(',').map(part => part.to_float()) else panic("that's not a point")
      expect frame.left <= x <= frame.right and frame.top <= y <= frame.bottom

      // A position is written to a hundredth of a pixel, which may take it past both axes.
      expect max(scales.across.value(x - 0.01), 0.0) * scales.up.value(y + 0.01) <= level
      expect scales.across.value(x + 0.01) * scales.up.value(y - 0.01) >= level
    }
  }
}

test "a dish has an arrow exactly when it would cross the line" (
  first: Sample,
  others: List<Sample>,
) {
  compared = comparison_of(first, others)
  picture = chart_of(compared)
  (drawn, scales, line) =
    (groups(picture, "arrow"), plot.of(compared), compared.lines.profitable_from)
  for bubble in groups(picture, "dish") {
    plate = plate_in(bubble, compared)
    (before, after) = (plate.price - plate.cost, plate.price - plate.new_cost)
    own = drawn.filter(arrow => arrow.contains("<title>{plate.name}<"))
    expect own.size == if min(before, after) < line <= max(before, after) { 1 } else { 0 }
    for arrow in own {
      expect (number(arrow, "x1"), number(arrow, "y1"))
        == (number(bubble, "cx"), number(bubble, "cy"))
      xs = between(arrow, "points='", "'")
        .words()
        .map(point => point.cut(',').0.to_float() else panic("that's not a point"))
      expect (xs[0] - scales.across.pixel(F64(after) / 100.0)).abs() <= 0.01
      expect frame.left < xs[0] < frame.right
      expect (xs[0] > xs[1]) == (after > before)
    }
  }
}

test "an arrow goes over a large bubble, and under a small one" {
  small = Sample { ..plain, grill_seconds: 1 }
  picture = chart_of(comparison_of(Sample { ..plain, new_cost: 301 }, [small]))
  order = picture.split_text("<g class='").list()[1..].map(group => Text(group.first_bytes(5)))
  expect order.last_items(5) == ["dish ", "arrow", "dish ", "label", "label"]
}

test "a leader begins on its own bubble, clear of the others" (crowd: List<(Nudge, Nudge, u8)>) {
  largest = Sample { ..plain, price: 1192, plates: 499, grill_seconds: 100 }
  heap = crowd.map(((across, up, seconds)) => Sample {
    ..plain,
    price: u16(700 + 4 * across),
    plates: u16(150 + 4 * up),
    grill_seconds: seconds,
  })

  label_checks.expect_plain_leaders(chart_of(comparison_of(largest, heap)))
}

// A coin and a plate are each about a pixel. The crowd is where the lines between the quarters
// cross, and has dishes with no grill time, tiny bubbles and small ones.
fn crowd_at_the_crossing(crowd: [(Nudge, Nudge, Nudge)], spread: Int) -> Text {
  ends = [
    Sample { ..plain, price: 308, plates: 499 },
    Sample { ..plain, price: 1192, plates: 499, grill_seconds: 900 },
  ]
  sides = crowd.map(((across, up, size)) => Sample {
    ..plain,
    price: u16(750 + (across - 8) * spread / 2),
    plates: u16(7000 / (3 * crowd.size + 20) + (up - 8) * spread / 2),
    grill_seconds: u16(max(size - 8, 0).pow(2)),
  })

  chart_of(comparison_of(ends[0], ends[1..] + sides))
}

type Crowd = List<(Nudge, Nudge, Nudge)> where it.size <= 24
type Spread = Int where 0 <= it <= 6

test "a leader leads to its own marks, in its own quarter, and never to another dish's" (
  crowd: Crowd,
  spread: Spread,
) {
  picture = crowd_at_the_crossing(crowd, spread)
  label_checks.expect_leaders_clear_of_other_marks(picture)
  label_checks.expect_leaders_at_own_marks(picture)
}

test "bubbles inside each other are all labeled, over all but the tiny one" {
  inside = [150, 20, 0].map(seconds => Sample { ..plain, plates: 11, grill_seconds: u16(seconds) })
  picture = chart_of(comparison_of(Sample { ..plain, grill_seconds: 600 }, inside))
  label_checks.expect_plain_leaders(picture)
  order = picture.split_text("<g class='").list()[1..].map(group => Text(group.first_bytes(5)))
  expect order.last_items(6) == ["dish ", "label", "label", "label", "label", "dish "]
  expect picture.count("class='arc'") == 0
}

test "the key's bubbles are to the same scale as the dishes'" {
  picture = chart_of(comparison_of(Sample { ..plain, plates: 99, grill_seconds: 120 }, []))
  dish_area = number(groups(picture, "dish")[0], "r").powi(2)
  sizes = groups(picture, "size")
  expect sizes.size == 3
  for at, minutes in [100, 20, 5] {
    expect sizes[at].contains(">{minutes} min<")
    expect (number(sizes[at], "r").powi(2) / dish_area * 200.0 - F64(minutes)).abs() < 1e-9
  }
}

test "in a crowd, each dish is named once, by a label or in the notes" {
  compared = comparison_of(plain, List.filled(60, plain))
  picture = chart_of(compared)
  expect picture.contains("no room for a label")
  for plate in compared.plates {
    expect picture.count(">{plate.name}</text>") + picture.count("'>{plate.name}: 6.00 a plate")
      == 1
  }
}

test "the notes say what the new prices would do" {
  expect chart_of(comparison_of(plain, [])).contains(">No dish would change quarter<")

  sinking = Sample { ..plain, cost: 800, new_cost: 901 }
  picture = chart_of(comparison_of(Sample { ..plain, new_cost: 700 }, [sinking]))
  expect picture.contains(">d0 would go from Star to Workhorse: 6.00 to 2.00 a plate<")
  expect picture.contains(">d1 would begin to lose money: 1.00 to -0.01 a plate<")
}

test "the warnings come first, then the plot's notes, and last the dishes that aren't judged" {
  reviewed = review_of(comparison_of(plain, List.filled(60, plain)))
  picture = as_svg(Review {
    ..reviewed,
    unjudged: ["Quail"],
    unused_recipes: ["Toast"],
    suspect_days: reviewed.open_days,
  })

  headings = picture.split_text("<text class='lead'").list()[1..].map(row => between(row, ">", "<"))
  expect headings == [
    "Area is grill time per day",
    "Recipes that nothing uses. If one is misspelled, a dish costs more than is shown",
    "Sales that may be entered twice",
    "At the new prices",
    "On the chart, with no room for a label",
    "Not judged, since not on the menu on any open day",
  ]
}

// Returns each line of writing under the key, and how far to the right it's likely to end.
fn note_lines(picture: Str) -> List<(Text, F64)> {
  picture.split_text("<text class='note'")
    .list()[1..]
    .filter(line => number(line, "y") > below_key)
    .map(line => {
      words = between(line, ">", "<")
      (words, number(line, "x") + lettering.width_of(words))
    })
}

test "each note has the whole name, however long, and stays on the page" (
  word_count: u8,
  last_word: u32,
) {
  name = "{"lamb WITH şiş ".repeat(Int(word_count) / 3)}no.{last_word}"

  // The last dish is the largest of a crowd, so it gets no label.
  last = Sample { ..plain, new_cost: 700, grill_seconds: 61 }
  var compared = comparison_of(plain, List.filled(30, plain) + [last])
  compared.plates[31].name = "{name} dish"
  picture = as_svg(Review {
    ..review_of(compared),
    unjudged: ["{name} special"],
    unused_recipes: ["{name} sauce"],
  })

  lines = note_lines(picture)
  expect lines.all(((_, end)) => end <= number(picture, "width"))
  notes = lines.map(((words, _)) => words).join(" ")
  for ending in ["dish would go from Star", "dish: 6.00 a plate", "special", "sauce"] {
    expect notes.contains("{name} {ending}")
  }
}

table Beginning | text: Str {
  short         | "Lamb shish"
  cut_short     | "Chicken shish with rice and sal"
  long          | "Köfte with rice, salad and garlic sauce"
  unspaced      | "羊肉串配米饭沙拉和大蒜酱"
}

table Ending | text: Str {
  nothing    | ""
  dots       | "…"
  large      | " (large)"
  small      | " (small)"
}

type Typing = usual | capitals | split_accents | no_break | two_spaces | invisible | control(Bool)
type Repeats = Int where 1 <= it <= 8
data Name { beginning: Beginning, repeats: Repeats, ending: Ending, typing: Typing }

fn Name.typed(self) -> Text {
  name = @beginning.text.repeat(@repeats) + @ending.text
  match @typing {
    :usual => name
    :capitals => unicode.upper(name)
    :split_accents => unicode.nfd(name)
    :no_break => name.replace(" ", "\u{a0}")
    :two_spaces => name.replace(" shish", "  shish")
    :invisible => "\u{200b}{name}"
    :control(is_first) => (if is_first { "\u{1}" } else { "\u{2}" }) + name
  }
}

// The dishes are spread along a diagonal. A name that the menu would refuse as a repeat is left
// out.
fn comparison_named(names: [Text]) -> Comparison {
  distinct = names.group_by(name => sheet.key_of(name)).map((_, same) => same[0])
  samples = List.filled_by(distinct.size, at => Sample {
    ..plain,
    price: u16(900 + 50 * at),
    plates: u16(10 + at),
  })

  var compared = comparison_of(samples[0], samples[1..])
  for at, name in distinct { compared.plates[at].name = name }
  compared
}

// Returns what a reader would make of some words, on however many lines.
fn as_read(words: Str) -> Text {
  var read = unicode.nfc(unicode.lower(words))
  for unseen in [" ", "\u{a0}", "\u{200b}"] { read = read.replace(unseen, "") }
  read.replace("\u{1}", "\u{fffd}").replace("\u{2}", "\u{fffd}")
}

fn labels_in(picture: Str) -> List<Text> {
  groups(picture, "label").map(label => rows_of(label).map(((words, _)) => words).join(" "))
}

test "no two labels read alike, and a name is whole just where cutting would do that" (
  first: Name,
  others: List<Name>,
) {
  compared = comparison_named(([first] + others).map(name => name.typed()))
  picture = chart_of(compared)
  drawn = labels_in(picture).map(label => as_read(label))
  expect Set.of(drawn).size == drawn.size

  notes = as_read(note_lines(picture).map(((words, _)) => words).join(""))
  expect drawn.size + notes.count("soldaday") == compared.plates.size
  cut = compared.plates.map(plate => as_read(unicode.truncate(plate.name, 32)))
  for at, plate in compared.plates {
    expected = if cut.count(other => other == cut[at]) > 1 { as_read(plate.name) } else { cut[at] }
    listed = sentences.dish_figures(compared, plate)
    expect listed.starts_with("{plate.name}: ")
    expect drawn.has(expected) or notes.contains(as_read(listed))
  }
}

test "every line of a label is in the frame, and covers no bubble and no other line" (
  first: Name,
  others: List<Name>,
) {
  picture = chart_of(comparison_named(([first] + others).map(name => name.typed())))
  label_checks.expect_clear_labels(picture)
}

test "where there's room, whole names are labels, even if they're wider than the page" {
  stem = each(Beginning.all).text.repeat(each(3, 8))
  names: List<Text> = ["{stem} (large)", "{stem} (small)"]
  expect labels_in(chart_of(comparison_named(names))).map(label => as_read(label)).sorted()
    == names.map(name => as_read(name))
}

test "other long names are still cut" {
  large = "Chicken shish with rice and salad (large)"
  small = "CHICKEN SHISH with rice and salad (small)"
  picture = chart_of(comparison_named([large, small, "Lamb shish with rice and salad (large)"]))
  expect labels_in(picture).sorted() == [small, large, "Lamb shish with rice and salad …"]
}

test "of two names that read alike even when whole, one is listed under the chart" {
  stem = each("Lamb", "Köfte with rice, salad and garlic sauce, and a loaf of bread,")
  space = each(" \u{200b}", " \u{200b} ", "\u{2060}\u{a0}")
  picture = chart_of(comparison_named(["{stem} to share", "{stem} to{space}share"]))
  expect labels_in(picture) == ["{stem} to share"]
  expect picture.count("sold a day, 11.0 grill minutes a day</text>") == 1
}

test "a whole name is wrapped between its words, even at no-break spaces" {
  stem = "Köfte with rice, salad and garlic sauce, and a loaf of bread, to share"
  names: List<Text> = ["{stem} (large)", "{stem} (small)"]
  picture = chart_of(comparison_named(names.map(name => name.replace(" ", "\u{a0}"))))
  expect labels_in(picture).sorted() == names
}

// Each dish is put in one of three sections, as its position in `places` says.
fn in_sections(compared: Comparison, places: [u8], name: Str = "Section") -> Review {
  var plates = compared.plates
  for at, place in places.first_items(plates.size) { plates[at].section = place % 3 }
  sections = List.filled_by(3, at => Section {
    name: sheet.Name { text: "{name} {at}", key: "{at}" },
    dish_names: plates.filter(plate => plate.section == at).map(plate => plate.name),
    comparison: review.compare_section(plates, at, compared.currency),
  })

  Review { ..review_of(compared), plates, judging: :by_section(sections) }
}

test "equal grill time has equal area in every panel" (
  first: Sample,
  others: List<Sample>,
  places: List<u8>,
) {
  compared = comparison_of(first, others)
  together = chart_of(compared)
  for group in groups(as_svg(in_sections(compared, places)), "dish") {
    expect number(group, "r") == number(bubble_of(together, plate_in(group, compared).name), "r")
  }
}

test "no two labels read alike, even in different panels" (
  first: Name,
  others: List<Name>,
  places: List<u8>,
) {
  compared = comparison_named(([first] + others).map(name => name.typed()))
  picture = as_svg(in_sections(compared, places))
  drawn = labels_in(picture).map(label => as_read(label))
  expect Set.of(drawn).size == drawn.size

  notes = picture.split_text("<text class='note'").list()[1..].map(line => between(line, ">", "<"))
  expect drawn.size + as_read(notes.join("")).count("soldaday") == compared.plates.size
}

test "of two names that read alike in different panels, the larger bubble has the label" {
  var compared = comparison_named(["Lamb shish", "Lamb \u{200b}shish"])
  compared.plates[1].grill_seconds = 600
  parts = parts_of(as_svg(in_sections(compared, [0, 1])))
  expect labels_in(parts[0]).is_empty() and parts[0].contains("'>Lamb shish: 6.00 a plate")
  expect labels_in(parts[1]) == ["Lamb \u{200b}shish"]
}

test "a section's long name is given whole, and stays on the page" {
  name = each(Beginning.all).text.repeat(12)
  part = parts_of(as_svg(in_sections(comparison_of(plain, []), [], name)))[0]
  rows = part.split_text("<text class='section'").list()[1..].map(row => between(row, ">", "<"))
  expect as_read(rows.join("")) == as_read("{name} 0")
  expect rows.all(row => frame.left + lettering.width_of(row) * 1.8 <= frame.right)
}
