#!/usr/bin/env python3
# Runs the built program on random shops and on one very large one, and compares its table and its
# chart with the model in plain.py.
import datetime, random
from fractions import Fraction
from random import choice, randint as pick
import plain, runner
from plain import UNITS, WEEKDAYS

COINS = ["0.01", "0.05", "0.25", "0.005", "1", "10"]
PACKS = {
    "weight": ["1 kg", "2.5 kg", "900 g", "48 oz", "5 lb"],
    "volume": ["1 l", "75 cl", "330 ml", "2.5L"],
    "pieces": ["1", "24", "7 each"],
}


# The rows and the columns are in any order, and there may be other columns with any headings.
def sheet(header, rows):
    random.shuffle(rows)
    others = random.choices(["note", "Note", "", " ", "2026"], k=pick(0, 3))
    table = [[*map(typed, header.split()), *others]] + [[*row, *others] for row in rows]
    columns = random.sample(range(len(table[0])), len(table[0]))
    return "".join(",".join(perhaps_quoted(row[at]) for at in columns) + "\n" for row in table)


def perhaps_quoted(cell):
    if random.random() < 0.9:
        return str(cell)
    before, after = random.choices(["", " ", "  ", "\t", "\N{NO-BREAK SPACE}"], k=2)
    return f'{before}"{cell}"{after}'


def typed(name):
    return choice([name, name.upper(), f" {name} ", f"{name}\N{NO-BREAK SPACE}"])


# The spaces inside a name may be typed in other ways too.
def spelled(name):
    return typed(name.replace(" ", choice([" ", " ", "  ", "\N{NO-BREAK SPACE}"])))


# Returns about this many grams, milliliters or pieces, in any unit and any form of number.
def amount(measure, about):
    unit, size = choice(list(UNITS[measure].items()))
    number = Fraction(about) / size
    below = choice([3, 4, 7, 1000])
    return choice([f"{max(round(number), 1)}" if size < 100 else f"{float(number):.4f}", f"{float(number):.6f}", f"{max(round(number * below), 1)}/{below}"]) + f" {unit}"


def helping(measure):
    return amount(measure, choice([Fraction(1, 2), 1, 2]) if measure == "pieces" else pick(1, 120))


def random_shop(dish_count, sauce_count, day_count, coin):
    dishes = [f"d {n}" for n in range(dish_count)]
    ready_made = [dish for dish in dishes if pick(0, 7) == 0]
    measures = {f"i {n}": choice(list(UNITS)) for n in range(20)} | dict.fromkeys(ready_made, "pieces")

    def price(name):
        pack = choice(PACKS[measures[name]])
        return spelled(name), pack, plain.fixed(coin * pick(0, 150 if pack == "1" else 2500) * Fraction(pick(90, 100), 100), 5)

    prices = [price(name) for name in measures]
    new_prices = [price(name) for name in random.sample(list(measures), pick(1, 20))]

    # A recipe may use any earlier one, even a dish. A dish may make several plates.
    recipes = []
    for name in [f"s {n}" for n in range(sauce_count)] + [dish for dish in dishes if dish not in ready_made]:
        parts = random.choices(list(measures), k=pick(1, 5))
        measures[name] = "pieces" if name in dishes else choice(list(UNITS))
        if measures[name] == "pieces":
            makes = choice(["", "", "1", "4", "3 each", "2.5"])
        else:
            makes = amount(measures[name], pick(60, 120) * len(parts))

        # An ingredient may be used twice, but not in the same amount.
        helpings = [(part, helping(measures[part])) for part in parts]
        for at, (part, size) in enumerate({(part, plain.amount(size)): (part, size) for part, size in helpings}.values()):
            recipes.append((spelled(name), choice([makes, ""]) if at else makes, spelled(part), size))

    calendar = [datetime.date(2020, 1, 1) + datetime.timedelta(n) for n in range(day_count)]
    open_days = calendar[:1] + [day for day in calendar[1:] if pick(0, 6)]

    def spell():
        ends = [day if pick(0, 3) else "" for day in sorted(random.choices(calendar, k=2))]
        return *ends, random.sample(WEEKDAYS, pick(0, 7))

    spells = {dish: [spell() for _ in range(pick(0, 4))] for dish in dishes}
    spells["d 0"] = [("", "", [])]

    # A till may split a day's sales in two, and may list a dish that sold none or wasn't on.
    sales = [(open_days[0], "d 0", 1)]
    for dish in dishes:
        most = pick(1, 80)
        for day in open_days:
            is_on = any((a or day) <= day <= (b or day) and WEEKDAYS[day.weekday()] in (names or WEEKDAYS) for a, b, names in spells[dish])
            if is_on or pick(0, 19) == 0:
                sales += [(day, dish, pick(0, most * is_on)) for _ in range(1 + (pick(0, 19) == 0))]

    return {
        "prices.csv": sheet("ingredient pack price", prices),
        "new.csv": sheet("ingredient pack price", new_prices),
        "recipes.csv": sheet("recipe makes ingredient amount", recipes),
        "menu.csv": sheet("dish price grill_seconds", [(dish, plain.money(pick(0, 1500), coin), choice([0, 1, pick(30, 900)])) for dish in dishes]),
        "available.csv": sheet("dish from to weekdays", [(spelled(dish), a, b, typed(" ".join(names))) for dish in dishes for a, b, names in spells[dish]]),
        "sales.csv": sheet("date dish plates", sales),
    }


# Returns the sales with some whole days entered again, anywhere, and those of them that sold anything.
def with_days_twice(sales):
    rows = plain.rows(sales, "date dish plates")
    days = sorted({day for day, _, _ in rows})
    pasted = random.sample(days, pick(1, len(days)))
    again = [(day, spelled(dish), plates) for day, dish, plates in rows if day in pasted]
    return sheet("date dish plates", rows + again), {plain.date(day) for day, _, plates in again if int(plates)}


# Returns the menu with a column of sections.
def with_sections(menu, most):
    names = [f"Part {n}" for n in range(pick(1, most))]
    return sheet("dish price grill_seconds course", [(*row, spelled(choice(names))) for row in plain.rows(menu, "dish price grill_seconds")])


def percentage():
    return choice(["0", "-100", "1000", str(pick(-100, 100)), plain.fixed(Fraction(pick(-9000, 9000), 100), pick(1, 3))]) + choice(["", "%"])


seen, section_sizes, moved_by_rise = set(), set(), set()
for seed in range(300):
    print("seed", seed, flush=True)
    random.seed(seed)
    coin = COINS[seed % len(COINS)]
    files = random_shop(dish_count=pick(1, 30), sauce_count=pick(0, 12), day_count=pick(1, 40), coin=Fraction(coin))
    verdict = runner.check(files, coin)
    assert verdict, "the shop has no mistakes"
    seen |= {(coin, plain.move(verdict, dish)) for dish in verdict.dishes}

    divided = {"menu.csv": with_sections(files["menu.csv"], 6)}
    sections = runner.check(files | divided, coin, by="Course").sections
    section_sizes |= {len(section.verdict.dishes) if section.verdict else 0 for section in sections}

    del files["new.csv"]
    assert runner.check(files, coin)
    assert len(runner.check(files | divided, coin, by="course", only=spelled(choice(sections).name)).sections) == 1

    files["sales.csv"], doubled = with_days_twice(files["sales.csv"])
    assert doubled <= set(runner.check(files, coin).suspect)

    verdict = runner.check(files | divided, coin, by=choice([None, "course"]), rise=percentage())
    moved_by_rise |= {plain.move(verdict, dish) for dish in verdict.dishes if not verdict.sections}

# The shops are varied enough that with each coin, dishes stay put and move to every quarter.
assert len(seen) == len(COINS) * 5, seen
assert len(moved_by_rise) == 5, moved_by_rise
assert {0, 1, 2} <= section_sizes

# Ten years of a menu that's far longer than any real one.
files = random_shop(dish_count=500, sauce_count=300, day_count=3650, coin=Fraction("0.01"))
assert runner.check(files)
assert runner.check(files | {"menu.csv": with_sections(files["menu.csv"], 40)}, by="course")
del files["new.csv"]
assert runner.check(files, rise="7.5")
