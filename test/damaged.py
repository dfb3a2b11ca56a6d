#!/usr/bin/env python3
# Makes each small slip in each file of a shop. The built program has to refuse the files if the model
# in plain.py does, and otherwise give the table and the chart of what they now say.
import itertools, multiprocessing, os, re, subprocess, tempfile
import runner

SHOP = {
    "menu.csv": "dish,price,grill_seconds\nShish,9.50,300\nWrap,6,90\nCola,2,0\n",
    "prices.csv": "ingredient,pack,price\nLamb,1 kg,10\nOil,1 l,8.40\nPita,10,2\nCola,24,9\n",
    "new.csv": "ingredient,pack,price\nLamb,2 lb,25\n",
    "recipes.csv": 'recipe,makes,ingredient,amount\nShish,2,lamb,500 g\nWrap,,shish,1/2\nWrap,,pita,1\nWrap,,"dip",2 cl\nDip,1 l,oil,400 ml\n',
    "available.csv": "dish,from,to,weekdays\nShish,,,Sat Sun\nWrap,2026-11-06,,\nCola,,2026-11-07,\n",
    "sales.csv": "date,dish,plates\n2026-11-06,Wrap,25\n2026-11-07,Shish,20\n2026-11-07,Cola,3\n2026-11-08,Wrap,0\n",
}
DIVIDED_MENU = "dish,price,grill_seconds,section\nShish,9.50,300,Grill\nWrap,6,90,grill\nCola,2,0,Bar\n"
KEYS = '07gX,."/- \n'


def slips(text):
    for at in range(len(text)):
        before, here, after = text[:at], text[at], text[at + 1 :]
        yield before
        yield before + after
        yield before + after[:1] + here + after[1:]
        for key in KEYS:
            yield before + key + after
            yield before + key + here + after

    # A cell is left empty, or has what belongs in another.
    cells = list(re.finditer(r"[^,\n]+", text))
    for cell in cells:
        for other in [""] + [other[0] for other in cells]:
            yield text[: cell.start()] + other + text[cell.end() :]

    for line in text.splitlines(keepends=True):
        yield text.replace(line, "")
        yield text + line

    # There's a spare column, with ditto marks on any two lines.
    lines = text.splitlines()
    for marked in itertools.combinations(range(len(lines)), 2):
        yield "".join(line + (',"\n' if at in marked else ",\n") for at, line in enumerate(lines))


def is_charted(name, text, by=None):
    with tempfile.TemporaryDirectory(dir=TOP) as folder:
        os.chdir(folder)
        try:
            return runner.check(SHOP | {name: text}, by=by) is not None
        except Exception as failure:
            raise AssertionError(f"{name} was {text!r}") from failure


# The shop's files have to be in the current folder already.
def check_link_is_refused():
    os.mkdir("linked")
    for name in SHOP:
        if name == "prices.csv":
            os.symlink(f"../{name}", f"linked/{name}")
        else:
            os.link(name, f"linked/{name}")
    ran = subprocess.run([os.environ["PROGRAM"], "linked"], capture_output=True, text=True)
    assert (ran.returncode, ran.stdout) == (2, "") and '"linked/prices.csv": access is denied' in ran.stderr, ran


TOP = os.getcwd()
if __name__ == "__main__":
    assert runner.check(SHOP)
    check_link_is_refused()
    with multiprocessing.Pool(4) as pool:
        for name, text, by in [(*file, None) for file in SHOP.items()] + [("menu.csv", DIVIDED_MENU, "section")]:
            charted = pool.starmap(is_charted, [(name, damaged, by) for damaged in sorted(set(slips(text)))])
            print(f"{name}: {sum(charted)} charted, {charted.count(False)} refused")
            assert any(charted) and not all(charted)
