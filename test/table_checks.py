# Checks a printed table against the model's verdict.
from fractions import Fraction
from plain import first_seven, fixed, lines_sentence, money, move, period_of, quarter, section_ending, total


def check_rows(table, verdict, coin, has_new_prices):
    expected = []
    for dish in sorted(verdict.dishes, key=lambda dish: -dish.rate * dish.profit):
        expected.append([
            *dish.name.split(),
            quarter(verdict, dish, dish.profit),
            *(money(coins, coin) for coins in [dish.price, dish.cost, dish.profit]),
            str(dish.days),
            fixed(dish.rate, 2),
            money(dish.rate * dish.profit, coin),
            fixed(dish.minutes, 1),
            money(dish.profit * 60 / Fraction(dish.seconds), coin) if dish.seconds else "-",
            *[money(dish.new_profit, coin)] * has_new_prices,
            *filter(None, [move(verdict, dish)]),
        ])

    assert [line.split() for line in table[2:]] == expected, expected


def check_table(text, verdict, coin, has_new_prices):
    first, *parts, notes = [part.splitlines() for part in text.split("\n\n")]
    period = f"{period_of(verdict)}."
    if verdict.sections:
        assert first == [period] and notes[0] == f"Whole menu per open day: {total(verdict, coin, has_new_prices)}", notes
    else:
        check_rows(first, verdict, coin, has_new_prices)
        assert notes[0] == f"{period} {lines_sentence(verdict, coin)}", notes

    for (heading, *rest), section in zip(parts, verdict.sections or [], strict=True):
        ending = section_ending(section, coin, has_new_prices)
        if section.verdict:
            size = 2 + len(section.verdict.dishes)
            check_rows(rest[:size], section.verdict, coin, has_new_prices)
            ending = rest[:size] + [lines_sentence(section.verdict, coin)] + ending
        assert heading == f"Section: {section.name}" and rest == ending, ending

    assert notes[1:] == [
        *verdict.tried,
        *[f"Not on the menu on any of those days: {', '.join(verdict.unjudged)}."] * bool(verdict.unjudged),
        *[f"Recipes that nothing uses: {', '.join(verdict.unused)}. If one is misspelled, a dish costs more than is shown."] * bool(verdict.unused),
        *[f"Sales that may be entered twice: {first_seven(verdict.suspect)}."] * bool(verdict.suspect),
    ], notes
