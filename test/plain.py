# A slow, plain model of README.md and NOTES.md, which reads the owner's files for itself, judges the
# dishes and words the figures. It shares nothing with the program.
import datetime, decimal, functools, math, re
from collections import Counter, namedtuple
from fractions import Fraction

WEEKDAYS = "mon tue wed thu fri sat sun".split()
QUARTERS = {(True, True): "Star", (True, False): "Workhorse", (False, True): "Puzzle", (False, False): "Dog"}
UNITS = {
    "weight": {"g": 1, "kg": 1000, "oz": Fraction("28.349523125"), "lb": Fraction("453.59237")},
    "volume": {"ml": 1, "cl": 10, "l": 1000},
    "pieces": {"": 1, "each": 1},
}

# Money is in coins, and `rate` is plates per day.
Dish = namedtuple("Dish", "name price cost profit new_profit days sold rate seconds minutes")
Verdict = namedtuple("Verdict", "dishes unjudged unused open_days suspect popular_from average_profit sections tried")

# `verdict` has just the section's dishes and lines, or is none if it sold nothing.
Section = namedtuple("Section", "name dish_names verdict")


class Mistake(Exception):
    pass


def need(condition):
    if not condition:
        raise Mistake
    return condition


# Names match whatever their case, and however many spaces are between their words.
@functools.cache
def key_of(name):
    return " ".join(name.lower().split())


@functools.lru_cache(16)
def rows(text, headings):
    cell = re.compile(r'(?:[^\S\r\n]*"((?:[^"\r\n]|"")*)"[^\S\r\n]*|([^",\r\n]*))(,|\r?\n|\Z)')
    table, row, at = [], [], 0
    while at < len(text) or row:
        found = need(cell.match(text, at))
        quoted, bare, end = found.groups()
        at = found.end()
        if end == "," or row or bare != "":
            row.append((bare if quoted is None else quoted.replace('""', '"')).strip())
        if end != "," and row:
            table.append(row)
            row = []

    names = [key_of(name) for name in need(table)[0]]
    need(all(names.count(name) == 1 for name in headings.split()))
    need(all(len(row) == len(names) for row in table))
    columns = [names.index(name) for name in headings.split()]
    return [[row[column] for column in columns] for row in table[1:] if any(row)]


def number(text):
    return Fraction(need(re.fullmatch(r"\d+\.?\d*|\.\d+|\d+/0*[1-9]\d*", text))[0])


def count(text):
    return int(need(re.fullmatch(r"\+?\d+|-0+", text))[0])


def amount(text):
    digits, unit = need(re.fullmatch(r"([\d./]+)\s*([a-z]*)", text.lower())).groups()
    [measure] = need([measure for measure in UNITS if unit in UNITS[measure]])
    return number(digits) * UNITS[measure][unit], measure


@functools.cache
def date(text):
    try:
        return datetime.date.fromisoformat(need(re.fullmatch(r"\d{4}-\d\d-\d\d", text))[0])
    except ValueError:
        raise Mistake


# Returns the cost of one gram, milliliter or piece of each ingredient, and which of those it is.
def read_prices(text):
    prices = {}
    for name, pack, price in rows(text, "ingredient pack price"):
        size, measure = amount(pack)
        need(name and key_of(name) not in prices and size > 0)
        prices[key_of(name)] = (number(price) / size, measure)
    return prices


# Returns the same for every ingredient and every recipe.
def unit_costs(prices, recipe_rows):
    costs = dict(prices)

    def cost(key, inside=()):
        if key not in costs:
            lines = need([row for row in recipe_rows if key_of(row[0]) == key])
            need(key not in inside)
            batches = {amount(makes) for _, makes, _, _ in lines if makes} or {(1, "pieces")}
            need(len(batches) == 1)
            [(batch, measure)] = batches
            total = 0
            for _, _, part, how_much in lines:
                (each, bought_by), (size, used_by) = cost(key_of(need(part)), (*inside, key)), amount(how_much)
                need(bought_by == used_by)
                total += each * size
            costs[key] = (total / need(batch), measure)
        return costs[key]

    for name, *_ in recipe_rows:
        need(name and key_of(name) not in prices)
        cost(key_of(name))
    return costs


def nearest(exact):
    return math.floor(exact + Fraction(1, 2))


# `files` has each file's text by its name. The new prices, if there are any, are in new.csv. A rise
# is the whole price list, retyped.
def judge(files, coin, by=None, rise=None):
    prices = read_prices(files["prices.csv"])
    changes = need(read_prices(files["new.csv"])) if "new.csv" in files else {}
    tried = []
    if rise:
        percent = decimal.Decimal(rise.removesuffix("%"))
        changes = {key: (price + price * Fraction(percent) / 100, measure) for key, (price, measure) in prices.items()}
        tried = [f"New prices: every cost {'down' if percent < 0 else 'up'} {abs(percent).normalize():f}%."]
    need(all(key in prices and prices[key][1] == measure for key, (_, measure) in changes.items()))
    recipe_rows = rows(files["recipes.csv"], "recipe makes ingredient amount")
    need(len({(key_of(name), key_of(part), amount(size)) for name, _, part, size in recipe_rows}) == len(recipe_rows))
    now, later = unit_costs(prices, recipe_rows), unit_costs(prices | changes, recipe_rows)

    menu = {}
    for name, price, seconds in rows(files["menu.csv"], "dish price grill_seconds"):
        key, coins = key_of(name), number(price) / coin
        need(key not in menu and key in now and now[key][1] == "pieces" and coins.denominator == 1)
        menu[key] = (name, coins, count(seconds))

    spells = {key: [] for key in menu}
    for name, first, last, weekdays in rows(files["available.csv"], "dish from to weekdays"):
        first, last, weekdays = date(first or "0001-01-01"), date(last or "9999-12-31"), weekdays.lower().split() or WEEKDAYS
        need(key_of(name) in menu and first <= last and set(weekdays) <= set(WEEKDAYS))
        spells[key_of(name)].append((first, last, weekdays))

    sales = [(date(day), key_of(name), count(plates)) for day, name, plates in rows(files["sales.csv"], "date dish plates")]
    open_days = sorted({day for day, _, _ in sales})
    days = {key: {day for a, b, names in spells[key] for day in open_days if a <= day <= b and WEEKDAYS[day.weekday()] in names} for key in menu}
    sold = dict.fromkeys(menu, 0)
    for day, key, plates in sales:
        need(key in menu and (plates == 0 or day in days[key]))
        sold[key] += plates
    need(any(sold.values()))
    times = Counter(sale for sale in sales if sale[2] > 0)
    suspect = sorted({day for day, _, _ in times} - {day for (day, _, _), n in times.items() if n % 2})

    dishes = []
    for key, (name, price, seconds) in menu.items():
        if days[key]:
            cost, new_cost, rate = nearest(now[key][0] / coin), nearest(later[key][0] / coin), Fraction(sold[key], len(days[key]))
            dishes.append(Dish(name, price, cost, price - cost, price - new_cost, len(days[key]), sold[key], rate, seconds, rate * seconds / 60))

    used, unused = set(menu) | {key_of(part) for _, _, part, _ in recipe_rows}, {}
    for name, *_ in recipe_rows:
        if key_of(name) not in used:
            unused.setdefault(key_of(name), name)

    unjudged = [menu[key][0] for key in menu if not days[key]]
    whole = Verdict(dishes, unjudged, list(unused.values()), open_days, suspect, *lines(dishes), sections=None, tried=tried)
    if not by:
        return whole

    members = {}
    for name, section in rows(files["menu.csv"], f"dish {key_of(by)}"):
        members.setdefault(key_of(need(section)), (section, []))[1].append(name)

    def alone(names):
        own = [dish for dish in dishes if dish.name in names]
        if any(dish.sold for dish in own):
            popular_from, average_profit = lines(own)
            return whole._replace(dishes=own, popular_from=popular_from, average_profit=average_profit)

    return whole._replace(sections=[Section(name, names, alone(names)) for name, names in members.values()])


def lines(dishes):
    all_sales = sum(dish.rate for dish in dishes)
    return all_sales / len(dishes) * Fraction(7, 10), sum(dish.rate * dish.profit for dish in dishes) / all_sales


def quarter(verdict, dish, profit):
    return QUARTERS[dish.rate >= verdict.popular_from, profit > 0 and profit >= verdict.average_profit]


def move(verdict, dish):
    to = quarter(verdict, dish, dish.new_profit)
    return None if to == quarter(verdict, dish, dish.profit) else to


def profitable_from(verdict):
    return max(math.ceil(verdict.average_profit), 1)


def fixed(exact, places):
    scaled = nearest(exact * 10**places)
    whole, rest = divmod(abs(scaled), 10**places)
    return "-" * (scaled < 0) + str(whole) + f".{rest:0{places}}" * (places > 0)


def money(coins, coin):
    return fixed(coins * coin, next(places for places in range(5) if (coin * 10**places).denominator == 1))


def first_seven(days):
    return ", ".join(map(str, days[:7])) + f" and {len(days) - 7} more" * (len(days) > 7)


def total(verdict, coin, has_new_prices):
    per_day = lambda each: Fraction(sum(dish.sold * each(dish) for dish in verdict.dishes), len(verdict.open_days))
    later = f", {money(per_day(lambda dish: dish.new_profit), coin)} profit at the new prices" * has_new_prices
    return f"{money(per_day(lambda dish: dish.profit), coin)} profit, {fixed(per_day(lambda dish: dish.seconds) / 60, 1)} grill minutes{later}."


def section_ending(section, coin, has_new_prices):
    if not section.verdict:
        return [f"Nothing sold: {', '.join(section.dish_names)}."]
    alone = ["Only one dish, so there's nothing to compare it with."] * (len(section.verdict.dishes) == 1)
    return alone + [f"Per open day: {total(section.verdict, coin, has_new_prices)}"]


def lines_sentence(verdict, coin):
    return f"Popular from {fixed(verdict.popular_from, 2)} a day, and profitable from {money(profitable_from(verdict), coin)} a plate."


def period_of(verdict):
    days = verdict.open_days
    return f"{len(days):,} open day{'s' * (len(days) > 1)}, {days[0]} to {days[-1]}"
