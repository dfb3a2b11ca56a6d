#!/usr/bin/env python3
# Has Chromium lay out tables with right-to-left text in them, and checks where each cell ends up. The
# other tests read the table in the order that it's written, which isn't the order that it's seen in.
import html, itertools, os, pathlib, random, re, subprocess, sys, unicodedata
import browser

EXAMPLE = {path.name: path.read_text() for path in (pathlib.Path(__file__).parent.parent / "example").iterdir()}

# Some viewers lay out every line from the left, and others go by its first letter.
VIEWERS = ["direction: ltr", "unicode-bidi: plaintext"]


def table_of(symbol, name, options):
    for file, text in EXAMPLE.items():
        pathlib.Path(file).write_text(text.replace("Chicken shish", name))
    return subprocess.check_output([os.environ["PROGRAM"], ".", "--table", f"--currency={symbol}", *options], text=True)


def arabic_and_hebrew_tables():
    for symbol, name in itertools.product(["ر.س", 'ש"ח', "£"], ["Chicken shish", "شيش طاووق"]):
        for new_prices, by in itertools.product([[], ["--new-prices", "new-prices.csv"]], [[], ["--by", "section"]]):
            yield table_of(symbol, name, new_prices + by)


# Draws symbols and names from each right-to-left script, among digits, brackets and Latin letters. The
# rise makes losses, which have a sign before the symbol.
def tables_in_every_script():
    scripts = {}
    for letter in map(chr, range(sys.maxunicode)):
        if unicodedata.bidirectional(letter) in ["R", "AL"] and unicodedata.category(letter) not in ["Cf", "Cn"]:
            scripts.setdefault(unicodedata.name(letter).split()[0], []).append(letter)

    random.seed(0)
    for letters in scripts.values():
        def word():
            parts = random.choices(letters, k=random.randint(1, 2)) + random.choices("a7٧.-$()", k=random.randint(0, 2))
            return "".join(random.sample(parts, len(parts)))

        yield table_of(word(), f"{word()} {word()}", ["--rise", "300"])


# A row's cells are two or more spaces apart.
def as_html(line, viewer):
    cells = re.sub(r"\S+( \S+)*", lambda cell: f"<span>{cell[0]}</span>", html.escape(line))
    return f"<pre style='{viewer}'>{cells}</pre>"


MEASURE = """
const edges = cell => [cell.getBoundingClientRect().left, cell.getBoundingClientRect().right];
onload = () => {
  const lines = [...document.querySelectorAll("pre")].map(line => [...line.children].map(edges));
  document.body.textContent = JSON.stringify(lines);
};
"""


# Returns each dish's row in each viewer, with the left and right edges of its headings and of its cells.
def laid_out(tables):
    rows = []
    for table in tables:
        blocks = [block.splitlines() for block in re.findall(r"^Dish  .*?(?=^$|^Popular from)", table, re.M | re.S)]
        assert sum(len(block) - 2 for block in blocks) == 15, table
        rows += [(block[0], row, viewer) for block in blocks for row in block[2:] for viewer in VIEWERS]

    lines = "".join(as_html(headings, viewer) + as_html(row, viewer) for headings, row, viewer in rows)
    edges = browser.measure(f"<meta charset='utf-8'><script>{MEASURE}</script><body>{lines}</body>")
    assert all(len(cells) >= 10 for cells in edges)
    return zip((row for _, row, _ in rows), edges[::2], edges[1::2], strict=True)


browser.find_or_skip()

# A script with no fixed-width font has letters of any width, so only the order can be asked of these.
for row, _, cells in laid_out(tables_in_every_script()):
    assert all(before[1] < after[0] for before, after in itertools.pairwise(cells)), f"the cells are out of order in {row!r}"

# A dash has only to be nearest to its heading, since Hebrew from another font may push it a column along.
for row, headings, cells in laid_out(arabic_and_hebrew_tables()):
    for at, (left, right) in enumerate(cells):
        overlaps = [min(right, end) - max(left, start) for start, end in headings]
        is_dash = re.split("  +", row)[at] == "-"
        assert overlaps[at] == max(overlaps) and (overlaps[at] > 0 or is_dash), f"cell {at + 1} isn't under its heading in {row!r}"
