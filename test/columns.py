#!/usr/bin/env python3
# Has Chromium lay out tables with right-to-left text in them, and checks where each cell ends up. The
# other tests read the table in the order that it's written, which isn't the order that it's seen in.
import html, os, pathlib, re, subprocess
import browser

EXAMPLE = {path.name: path.read_text() for path in (pathlib.Path(__file__).parent.parent / "example").iterdir()}


def table_of(symbol, name, options):
    for file, text in EXAMPLE.items():
        pathlib.Path(file).write_text(text.replace("Chicken shish", name))
    return subprocess.check_output([os.environ["PROGRAM"], ".", "--table", f"--currency={symbol}", *options], text=True)


def tables():
    for symbol, name in [(symbol, name) for symbol in ["ر.س", 'ש"ח', "£"] for name in ["Chicken shish", "شيش طاووق"]]:
        for new_prices in [[], ["--new-prices", "new-prices.csv"]]:
            for by in [[], ["--by", "section"]]:
                yield table_of(symbol, name, new_prices + by)


# Returns the headings and the rows of each section. A row's cells are two or more spaces apart.
def blocks(table):
    return [block.splitlines() for block in re.findall(r"^Dish  .*?(?=^$|^Popular from)", table, re.M | re.S)]


def as_html(line):
    return re.sub(r"\S+( \S+)*", lambda cell: f"<span>{cell[0]}</span>", html.escape(line))


MEASURE = """
const edges = cell => [cell.getBoundingClientRect().left, cell.getBoundingClientRect().right];
onload = () => {
  const lines = [...document.querySelectorAll("pre")].map(line => [...line.children].map(edges));
  document.body.textContent = JSON.stringify(lines);
};
"""

browser.find_or_skip()
rows = [(block[0], row) for table in tables() for block in blocks(table) for row in block[2:]]
assert len(rows) == 24 * 15
lines = "".join(f"<pre>{as_html(line)}</pre>" for pair in rows for line in pair)
laid_out = iter(browser.measure(f"<meta charset='utf-8'><script>{MEASURE}</script><body>{lines}</body>"))
for (_, row), headings, cells in zip(rows, laid_out, laid_out, strict=True):
    assert len(cells) >= 10, row
    for at, (left, right) in enumerate(cells):
        overlaps = [min(right, end) - max(left, start) for start, end in headings]
        assert overlaps[at] == max(overlaps) > 0, f"cell {at + 1} isn't under its heading in {row!r}"
