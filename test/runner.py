# Runs the built program on a shop, and compares all that it says with the model in plain.py.
import os, re, subprocess
from fractions import Fraction
from chart_checks import check_chart
from plain import Mistake, judge, key_of
from table_checks import check_table


# Runs the program on these files, in the current folder. It has to refuse them if the model does,
# and otherwise agree with it. Returns the model's verdict, or none.
def check(files, coin="0.01", by=None, only=None, rise=None):
    for name, text in files.items():
        with open(name, "w", newline="", encoding="utf-8") as file:
            file.write(text)

    def run(*options):
        new_prices = ["--new-prices", "new.csv"] * ("new.csv" in files) + ["--rise", rise] * bool(rise)
        sections = ["--by", by] * bool(by) + ["--only", only] * bool(only)
        return subprocess.run([os.environ["PROGRAM"], ".", "--coin", coin, *new_prices, *sections, *options], capture_output=True, text=True)

    chart = run()
    try:
        verdict = judge(files, Fraction(coin), by, rise)
    except Mistake:
        assert (chart.returncode, chart.stdout) == (1, ""), "a mistake got through"
        assert re.fullmatch(r"menu-bubbles: \w+\.csv(, line \d+)?: .+\n", chart.stderr), chart.stderr
        return None

    if only:
        verdict = verdict._replace(sections=[section for section in verdict.sections if key_of(section.name) == key_of(only)])

    table = run("--table")
    assert (chart.returncode, chart.stderr, table.returncode, table.stderr) == (0, "", 0, ""), chart.stderr
    has_new_prices = "new.csv" in files or bool(rise)
    check_chart(chart.stdout, verdict, Fraction(coin), has_new_prices)
    check_table(table.stdout, verdict, Fraction(coin), has_new_prices)
    return verdict
