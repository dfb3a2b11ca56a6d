# Checks a chart against the model's verdict, with geometry of its own.
import functools, itertools, math, re
import xml.etree.ElementTree as xml
from fractions import Fraction
from plain import QUARTERS, first_seven, move, period_of, profitable_from, quarter, section_ending, total

SVG = "{http://www.w3.org/2000/svg}"


# Returns the scale that a reader would take from the numbers along one side.
def scale(ticks, key, offset):
    marks = [(float(tick.text), float(tick.get(key)) - offset) for tick in ticks]
    (low, start), (high, end) = marks[0], marks[-1]
    pixel = lambda value: start + (float(value) - low) / (high - low) * (end - start)
    assert all(is_near(at, pixel(value)) for value, at in marks)
    return pixel


# Each position is written to a hundredth of a pixel, and so are the ticks that it's judged by.
def is_near(written, pixel):
    return abs(float(written) - pixel) <= 0.03


def children(parent, name):
    return [part for part in parent if part.get("class", "").startswith(name)]


def ends(line):
    return [complex(float(line.get(f"x{end}")), float(line.get(f"y{end}"))) for end in "12"]


def distance(spot, line):
    start, end = line
    return abs(spot - start - (end - start) * min(max(((spot - start) / (end - start)).real, 0), 1))


# In pixels. Positions are written to a hundredth, so a distance may read as up to ROUNDING off.
OWN_MARKS_REACH, OTHER_MARKS_CLEARANCE, ROUNDING = 3, 4, 0.02


# Every label's line keeps clear of other dishes' marks. If its own dish has marks, it ends within reach
# of them, in its own quarter. The names mustn't be long enough to be cut.
def check_leaders(plot, verdict):
    marks = {g.findtext(SVG + "title").split(":")[0]: [*map(ends, children(g, "mark"))] for g in children(plot, "dish")}
    upright, level = map(ends, children(plot, "divide"))
    for label in children(plot, "label"):
        [dish] = [dish for dish in verdict.dishes if dish.name == label.findtext(SVG + "text")]
        leader = end, _ = ends(label.find(SVG + "line"))
        for mark in (mark for name in marks if name != dish.name for mark in marks[name]):
            assert min(distance(end, mark), *(distance(tip, leader) for tip in mark)) > OTHER_MARKS_CLEARANCE - ROUNDING, dish
        if marks[dish.name]:
            assert min(distance(end, mark) for mark in marks[dish.name]) < OWN_MARKS_REACH + ROUNDING, dish
            assert end.real != upright[0].real and end.imag != level[0].imag, dish
            assert QUARTERS[end.imag < level[0].imag, end.real > upright[0].real] == quarter(verdict, dish, dish.profit), dish


# Returns the area and the grill time of each bubble.
def check_plot(plot, verdict, coin):
    of_class = functools.partial(children, plot)
    across, up = scale(of_class("tick middle"), "x", 0), scale(of_class("tick end"), "y", 4)
    upright, level = of_class("divide")
    assert is_near(upright.get("x1"), across(profitable_from(verdict) * coin))
    assert is_near(level.get("y1"), up(verdict.popular_from))

    by_name = {dish.name: dish for dish in verdict.dishes}
    titled = lambda kind: [(by_name[g.findtext(SVG + "title").split(":")[0]], g) for g in of_class(kind)]
    assert sorted(dish for dish, _ in titled("dish")) == sorted(verdict.dishes)
    areas = []
    for dish, group in titled("dish"):
        circle = group.find(SVG + "circle")
        assert group.get("class") == "dish " + quarter(verdict, dish, dish.profit).lower(), dish
        assert is_near(circle.get("cx"), across(dish.profit * coin)) and is_near(circle.get("cy"), up(dish.rate)), dish
        areas.append((float(circle.get("r")) ** 2, dish.minutes))

    assert sorted(dish for dish, _ in titled("arrow")) == sorted(dish for dish in verdict.dishes if move(verdict, dish))
    for dish, group in titled("arrow"):
        x, y = group.find(SVG + "polygon").get("points").split()[0].split(",")
        assert is_near(group.find(SVG + "line").get("x1"), across(dish.profit * coin)), dish
        assert is_near(x, across(dish.new_profit * coin)) and is_near(y, up(dish.rate)), dish

    check_leaders(plot, verdict)
    best = max(dish.rate * dish.profit * coin for dish in verdict.dishes)
    assert sum(Fraction(curve.findtext(SVG + "text")) > best for curve in of_class("curve")) <= 1
    return areas


def lowered_by(group):
    return float(re.fullmatch(r"translate\(0 (.*)\)", group.get("transform"))[1])


# Returns how far down the page each line of writing is, and each edge of a plot, in the order drawn.
def depths(parent, top=0):
    for part in parent:
        if part.get("class") == "part":
            yield from depths(part, top + lowered_by(part))
        elif part.get("class") == "panel":
            ys = [float(text.get("y")) for text in part.findall(SVG + "text")]
            yield from [top + lowered_by(part) + min(ys), top + lowered_by(part) + max(ys)]
        elif part.tag == SVG + "text" and part.get("x") == "84.00":
            yield top + float(part.get("y"))


def check_chart(text, verdict, coin, has_new_prices):
    root = xml.fromstring(text)
    words = lambda parent, name: " ".join(row.text for row in children(parent, name))
    areas = [] if verdict.sections else check_plot(root, verdict, coin)
    for part, section in zip(children(root, "part"), verdict.sections or [], strict=True):
        assert words(part, "section") == " ".join(section.name.split())
        assert words(part, "total") == " ".join(section_ending(section, coin, has_new_prices))
        assert len(children(part, "panel")) == bool(section.verdict)
        for panel in children(part, "panel"):
            areas += check_plot(panel, section.verdict, coin)

    if verdict.sections:
        assert words(root, "total") == f"Whole menu per open day: {total(verdict, coin, has_new_prices)}"
        assert all(above + 13 < below for above, below in itertools.pairwise([*depths(root), float(root.get("height"))]))

    # The dish with the most grill time has a radius of 52, even if it isn't shown.
    most = max(dish.minutes for dish in verdict.dishes)
    for area, minutes in areas:
        assert math.isclose(area * most, 52**2 * minutes) and (area > 0) == (minutes > 0)

    notes = [note.text for note in children(root, "note")]
    assert notes[0] == ". ".join([period_of(verdict), *verdict.tried]) and text.count("every cost") == len(verdict.tried)
    assert all(re.sub(" +", " ", name) in notes for name in verdict.unjudged + verdict.unused)
    assert ("Recipes that nothing uses" in text) == bool(verdict.unused)
    assert ("Sales that may be entered twice" in text) == (first_seven(verdict.suspect) in notes) == bool(verdict.suspect)
