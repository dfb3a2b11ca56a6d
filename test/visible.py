#!/usr/bin/env python3
# Has Chromium paint the charts of some awkward menus, with and without a dish or an arrow, and checks
# that each makes a difference that the eye would notice. The other tests read the SVG's text, so
# they can't tell what its style or a neighbor hides.
import base64, math, os, random, subprocess, sys
import xml.etree.ElementTree as xml
from collections import namedtuple
from decimal import Decimal
import browser

SVG = "{http://www.w3.org/2000/svg}"
xml.register_namespace("", SVG[1:-1])

# A dish has to change this many square pixels, each by this much of 255 in red, green or blue.
LEAST_AREA = 20
STRONG, FAINT = 64, 32

# A dish is given the grill time that makes about this radius, if the largest on its menu is 52.
Dish = namedtuple("Dish", "name profit plates radius new_profit", defaults=[None])


# Returns the chart of one day's sales. Each dish is bought ready for 20, and sells for more.
def chart_of(dishes):
    files = {
        "menu.csv": ["dish,price,grill_seconds"] + [f"{d.name},{20 + d.profit},{round(1000 * d.radius**2 / max(d.plates, 1))}" for d in dishes],
        "prices.csv": ["ingredient,pack,price"] + [f"{d.name},1,20" for d in dishes],
        "new.csv": ["ingredient,pack,price"] + [f"{d.name},1,{20 + d.profit - (d.new_profit or d.profit)}" for d in dishes],
        "recipes.csv": ["recipe,makes,ingredient,amount"],
        "available.csv": ["dish,from,to,weekdays"] + [f"{d.name},,," for d in dishes],
        "sales.csv": ["date,dish,plates"] + [f"2026-11-06,{d.name},{d.plates}" for d in dishes],
    }
    for name, lines in files.items():
        with open(name, "w") as file:
            file.write("\n".join(lines))
    return subprocess.check_output([os.environ["PROGRAM"], ".", "--new-prices", "new.csv"], text=True)


# Returns a case's title, its menu, the dishes to look for and how plainly they have to show. If one
# of those has a new profit, its arrow is looked for too.
def cases():
    corners = [Dish("Star", 9, 40, 52), Dish("Workhorse", 2, 40, 52), Dish("Puzzle", 9, 5, 52), Dish("Dog", 2, 5, 52)]
    yield "four large bubbles", corners, corners, STRONG

    # The drawing changes at 4 and at 14.
    for radius in [0, 0.3, 3.9, 4.1, 13, 15]:
        for large in corners:
            small = large._replace(name="Small", radius=radius)
            heap = [large._replace(name=f"Heap {n}") for n in range(8)]
            yield f"radius {radius} inside a {large.name}", [small] + corners, [small], STRONG
            yield f"radius {radius} on a heap of {large.name}s", [small] + corners + heap, [small], STRONG

        small = Dish("Small", 5, 7, radius)
        yield f"radius {radius} where the lines cross", [small, Dish("Large", 5, 13, 52)], [small], STRONG

        small = Dish("Small", 3, 40, radius)
        moving = [small, Dish("Large", 9, 40, 52, new_profit=3), Dish("Other", 9, 40, 30, new_profit=1)]
        yield f"radius {radius} among arrows", moving, [small], STRONG
        mover = small._replace(new_profit=9)
        yield f"radius {radius} with its own arrow", [mover] + corners, [mover], STRONG

        # The line is at 5, so this arrow is a single coin long.
        mover = Dish("Small", 5, 40, radius, new_profit=Decimal("4.99"))
        yield f"radius {radius} with the shortest arrow", [mover, Dish("Large", 5, 10, 52)], [mover], STRONG

    unsold, loser = Dish("Unsold", 0, 0, 52), Dish("Loser", -15, 40, 0)
    yield "no sales, and a loss", [unsold, loser] + corners, [unsold, loser], STRONG
    yield "a menu of one salad", [loser], [loser], STRONG

    # A bubble has to show through another that's just like it.
    for large in corners:
        twins = [large, large._replace(name="Twin")]
        yield f"twin {large.name}s", corners + twins[1:], twins, FAINT

    sides = [Dish("Hummus", 4, 10, 3.6), Dish("Cacik", 4, 10, 1.8), Dish("Salad", 4, 10, 0)]
    yield "three sides in one place", sides + corners, sides, STRONG

    # With these two, a coin and a plate are each about a pixel.
    ends = [Dish("Tea", 1, 500, 52), Dish("Platter", 9, 5, 52)]
    for seed in range(24):
        random.seed(seed)
        nudge = lambda: random.randint(0, [0, 1, 3, 8][seed % 4])
        crowd = [Dish(f"Side {n}", 4 + Decimal(nudge()) / 100, 300 + nudge(), random.choice([0, 0, 0.3, 1.5, 3.9, 5])) for n in range(random.randint(2, 7))]
        yield f"crowd {seed}", crowd + ends, [side for side in crowd if side.radius < 4], STRONG


# Marks say where a tiny bubble is, but only the bubble itself has its grill time. So that has to show
# too, on anything that's larger. Returns a case's title, its menu and the dish to look for.
def nested_cases():
    for profit, plates in [(9, 40), (2, 40), (9, 5), (2, 5)]:
        for radius, under in [(1.5, [2.5]), (1.8, [3.6]), (3, [3.9]), (2, [3, 3.9, 5]), (2, [52] * 8)]:
            small = Dish("Small", profit, plates, radius)
            larger = [Dish(f"Larger {n}", profit, plates, size) for n, size in enumerate(under)]
            yield f"radius {radius} on {under} at {profit, plates}", [small, Dish("Other", 5, 20, 52)] + larger, small


# Returns two images of the square around a dish or the tip of its arrow, with it and without it, or
# else without just the part of it that has this tag.
def close_ups(chart, kind, name, tag=None):
    root = xml.fromstring(chart)
    [group] = [g for g in root if g.get("class", "").startswith(kind) and g.findtext(SVG + "title").split(":")[0] == name]
    if kind == "arrow":
        x, y = map(float, group.find(SVG + "polygon").get("points").split()[0].split(","))
    else:
        x, y = (float(group.find(SVG + "circle").get(key)) for key in ["cx", "cy"])
    assert 0 < x < float(root.get("width")) and 0 < y < float(root.get("height"))
    root.attrib.update(viewBox=f"{x - 60} {y - 60} 120 120", width="360", height="360")
    image = lambda: f"<img src='data:image/svg+xml;base64,{base64.b64encode(xml.tostring(root)).decode()}'>"
    with_it = image()
    if tag:
        group.remove(group.find(SVG + tag))
    else:
        root.remove(group)
    return with_it + image()


MEASURE = """
function pixels(image) {
  const canvas = new OffscreenCanvas(360, 360).getContext("2d", { willReadFrequently: true });
  canvas.drawImage(image, 0, 0);
  return canvas.getImageData(0, 0, 360, 360).data;
}
onload = () => {
  const areas = contrasts.map((contrast, n) => {
    const a = pixels(document.images[2 * n]), b = pixels(document.images[2 * n + 1]);
    let changed = 0;
    for (let at = 0; at < a.length; at += 4) {
      if ([0, 1, 2].some(color => Math.abs(a[at + color] - b[at + color]) >= contrast)) changed++;
    }
    return changed / 9;
  });
  document.body.textContent = JSON.stringify(areas);
};
"""

browser.find_or_skip()
titles, images, contrasts, least_areas = [], [], [], []
for title, dishes, sought, contrast in cases():
    chart = chart_of(dishes)
    for dish in sought:
        for kind in ["dish", "arrow"] if dish.new_profit else ["dish"]:
            titles.append(f"{title}: the {kind} {dish.name}")
            images.append(close_ups(chart, kind, dish.name))
            contrasts.append(contrast)
            least_areas.append(LEAST_AREA)

for title, dishes, dish in nested_cases():
    titles.append(f"{title}: the bubble")
    images.append(close_ups(chart_of(dishes), "dish", dish.name, "circle"))
    contrasts.append(FAINT)
    least_areas.append(math.pi * dish.radius**2 / 4)

painted = browser.measure(f"<script>const contrasts = {contrasts};{MEASURE}</script><body>{''.join(images)}</body>")
areas = zip(titles, painted, least_areas, strict=True)
hidden = [f"{title} shows as only {area:.0f} square pixels" for title, area, least in areas if area < least]
sys.exit("\n".join(hidden) or None)
