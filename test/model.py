#!/usr/bin/env python3
# Runs the built program on random shops and on one very large one, and compares its table and its
# chart with a plain model of the README.
import datetime, functools, math, os, random, re, subprocess
import xml.etree.ElementTree as xml
from fractions import Fraction

SVG = "{http://www.w3.org/2000/svg}"
WEEKDAYS = "Mon Tue Wed Thu Fri Sat Sun".split()
GRAMS = {"g": 1, "kg": 1000, "oz": Fraction("28.349523125")}
QUARTERS = {(True, True): "Star", (True, False): "Workhorse", (False, True): "Puzzle", (False, False): "Dog"}


def write(name, header, rows):
    random.shuffle(rows)
    with open(name, "w") as file:
        file.writelines(",".join(map(str, row)) + "\n" for row in [header.split()] + rows)


def grams(text):
    number, unit = text.split()
    return Fraction(number) * GRAMS[unit]


def money(pennies):
    return f"{'-' * (pennies < 0)}{abs(pennies) // 100}.{abs(pennies) % 100:02}"


def check_shop(dish_count, sauce_count, day_count):
    pick = random.randint
    price = lambda: (random.choice(["1 kg", "2.5 kg", "900 g", "48 oz"]), money(pick(0, 2500)))
    prices = {f"i{n}": price() for n in range(20)}
    new_prices = {name: price() for name in random.sample(list(prices), 5)}

    # A sauce weighs about as much as what's in it, and may use any earlier one.
    recipes = {}
    dishes = [f"d{n}" for n in range(dish_count)]
    for name in [f"s{n}" for n in range(sauce_count)] + dishes:
        usable = list(prices) + [other for other in recipes if other[0] == "s"]
        parts = [(random.choice(usable), pick(1, 120)) for _ in range(pick(1, 5))]
        makes = f"{sum(amount for _, amount in parts) + pick(0, 9)} g" if name[0] == "s" else ""
        recipes[name] = (makes, parts)

    menu = {dish: (pick(0, 1500), random.choice([0, 1, pick(30, 900)])) for dish in dishes}
    calendar = [datetime.date(2020, 1, 1) + datetime.timedelta(n) for n in range(day_count)]
    open_days = calendar[:1] + [day for day in calendar[1:] if pick(0, 6)]
    spells = {
        dish: [(*sorted(random.choices(calendar, k=2)), random.sample(WEEKDAYS, pick(1, 7))) for _ in range(pick(0, 4))]
        for dish in dishes
    }
    spells["d0"] = [(calendar[0], calendar[-1], WEEKDAYS)]

    sold = {}
    for dish in dishes:
        days = [day for day in open_days if any(a <= day <= b and WEEKDAYS[day.weekday()] in names for a, b, names in spells[dish])]
        most = pick(1, 80)
        if days:
            sold[dish] = {day: pick(int(dish == "d0"), most) for day in days}

    write("prices.csv", "ingredient pack price", [(name, *row) for name, row in prices.items()])
    write("new.csv", "ingredient pack price", [(name, *row) for name, row in new_prices.items()])
    write("recipes.csv", "recipe makes ingredient amount", [(name, makes, part, f"{amount} g") for name, (makes, parts) in recipes.items() for part, amount in parts])
    write("menu.csv", "dish price grill_seconds", [(dish, money(pennies), seconds) for dish, (pennies, seconds) in menu.items()])
    write("available.csv", "dish from to weekdays", [(dish, a, b, " ".join(names)) for dish in dishes for a, b, names in spells[dish]])
    write("sales.csv", "date dish plates", [(day, dish, n) for dish in sold for day, n in sold[dish].items() if n])

    def profits(price_list):
        @functools.cache
        def cost(name):
            if name in price_list:
                return Fraction(price_list[name][1]) / grams(price_list[name][0])
            makes, parts = recipes[name]
            return sum(cost(part) * amount for part, amount in parts) / (grams(makes) if makes else 1)

        return {dish: menu[dish][0] - math.floor(cost(dish) * 100 + Fraction(1, 2)) for dish in sold}

    now, later = profits(prices), profits(prices | new_prices)
    rate = {dish: Fraction(sum(sold[dish].values()), len(sold[dish])) for dish in sold}
    all_sales = sum(rate.values())
    average_profit = sum(rate[dish] * now[dish] for dish in sold) / all_sales

    def quarter(dish, profit):
        return QUARTERS[rate[dish] >= all_sales / len(sold) * Fraction(7, 10), profit > 0 and profit >= average_profit]

    moves = {dish: quarter(dish, later[dish]) for dish in sold if quarter(dish, later[dish]) != quarter(dish, now[dish])}

    def run(*options):
        return subprocess.check_output([os.environ["PROGRAM"], ".", "--new-prices", "new.csv", *options], text=True)

    rows = [line.split() for line in run("--table").splitlines() if re.match(r"d\d", line)]
    assert sorted(row[0] for row in rows) == sorted(sold)
    for dish, named, _, _, profit, days, _, _, _, _, new_profit, *moved in rows:
        assert (named, profit, new_profit) == (quarter(dish, now[dish]), money(now[dish]), money(later[dish])), dish
        assert int(days) == len(sold[dish]), dish
        assert moved == ([moves[dish]] if dish in moves else []), dish

    groups = xml.fromstring(run()).findall(SVG + "g")
    titled = lambda kind: [(g.find(SVG + "title").text.split(":")[0], g) for g in groups if g.get("class", "").startswith(kind)]
    assert sorted(dish for dish, _ in titled("arrow")) == sorted(moves)
    assert sorted(dish for dish, _ in titled("dish")) == sorted(sold)
    areas = [(float(g.find(SVG + "circle").get("r")) ** 2, rate[dish] * menu[dish][1]) for dish, g in titled("dish")]
    for area, seconds in areas:
        assert math.isclose(area * areas[0][1], areas[0][0] * seconds)


for seed in range(100):
    print("seed", seed, flush=True)
    random.seed(seed)
    check_shop(dish_count=random.randint(1, 30), sauce_count=random.randint(0, 12), day_count=random.randint(1, 40))

# Ten years of a menu that's far longer than any real one.
check_shop(dish_count=500, sauce_count=300, day_count=3650)
