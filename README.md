# Menu Profit Bubbles

This command shows the owner of a kebab house which dishes earn their place on the grill. It reads
recipes, ingredient prices, sales and the days each dish was available, and draws an SVG chart of sales
per day against profit per plate. A bubble's area is the dish's grill time, dashed curves join points of
equal daily profit, and arrows mark the dishes that new ingredient prices would move to another quarter.

## Running it
The folder example/ has a week at a kebab house. From the top of the project, these commands build the
program, save that week's chart with its new prices, and print its figures:

    stet build
    tmp/main example --currency £ --new-prices example/new-prices.csv -o tmp/chart.svg
    tmp/main example --currency £ --table

Open tmp/chart.svg in a browser to see the chart. The last command prints this:

    Dish               Quarter     Price   Cost   Profit  Days  Sales   Profit  Grill min   Profit a
                                                 a plate        a day    a day      a day  grill min
    Chicken shish      Star        £9.50  £2.37    £7.13     6  33.00  £235.29      231.0      £1.02
    Chicken wrap       Workhorse   £6.90  £1.30    £5.60     6  39.33  £220.27      137.7      £1.60
    Adana kebab        Star       £10.50  £3.04    £7.46     6  28.17  £210.12      169.0      £1.24
    Köfte wrap         Star        £7.60  £1.63    £5.97     6  26.33  £157.21      105.3      £1.49
    Lamb shish         Star       £12.50  £4.07    £8.43     4  17.50  £147.53      140.0      £1.05
    Mixed grill        Puzzle     £18.00  £6.02   £11.98     6   7.83   £93.84      117.5      £0.80
    Wings              Workhorse   £6.00  £1.67    £4.33     6  17.33   £75.05      190.7      £0.39
    Hummus & bread     Workhorse   £4.50  £0.74    £3.76     6  16.33   £61.41        0.5    £112.80
    Sea bass           Puzzle     £14.50  £6.37    £8.13     2   7.00   £56.91       84.0      £0.68
    Halloumi wrap      Dog         £6.50  £1.68    £4.82     3  11.33   £54.63       22.7      £2.41
    Ayran              Workhorse   £2.00  £0.55    £1.45     6  27.50   £39.88        0.0          -
    Lamb chops         Puzzle     £16.00  £6.99    £9.01     6   4.00   £36.04       40.0      £0.90
    Shepherd's salad   Dog         £4.00  £0.66    £3.34     6   8.17   £27.28        0.0          -
    Grilled aubergine  Dog         £5.00  £1.30    £3.70     6   5.00   £18.50       45.0      £0.41
    Liver skewers      Dog         £6.50  £1.91    £4.59     6   3.00   £13.77        9.0      £1.53

    6 open days, 2026-11-03 to 2026-11-08. Popular from 11.75 a day, and profitable from £5.75 a plate.

For your own shop, give its folder in place of `example`.

| Option | What it does |
|-|-|
| `-o FILE` or `--out FILE` | It saves the output, which is otherwise printed. |
| `--table` | It gives the figures as text, with each dish's profit per minute on the grill. |
| `--new-prices FILE` | It shows what those ingredient prices would do. |
| `--rise PERCENT` | It shows what a rise in every cost would do. |
| `--by COLUMN` | It judges each section of the menu apart. |
| `--only NAME` | It shows just one of those sections. |
| `--currency SYMBOL` | It puts that symbol before amounts. |
| `--coin AMOUNT` | It sets the smallest coin, such as 0.05, which is otherwise 0.01. |

An option with a value can be given only once, so put all your new prices in one file. The exit code is 1
for a mistake in a file, 2 for a wrong option or a file that can't be read, and 3 if the output can't be
written.

## The files
The folder holds the five files below. They're UTF-8, with commas between cells and a decimal
point. Each needs all its headings, and any other columns are ignored. A cell in quotes may hold
commas and doubled quotes, but no cell may hold a line break, so don't use `"` as a ditto mark. Spaces
around a cell or its quotes are ignored. Names match whatever their case, and however many spaces or tabs
are between their words.

| File | Headings | A row is |
|-|-|-|
| menu.csv | `dish,price,grill_seconds` | A dish, what you keep of its price after tax, and its grill time per plate. For `--by`, add a column for its section. |
| recipes.csv | `recipe,makes,ingredient,amount` | One line of a dish or a sauce. The ingredient may be another recipe. Give `makes` on any one line, or leave it blank for one plate. Different amounts of one ingredient add up, but the same amount twice is a mistake. |
| prices.csv, and the new prices | `ingredient,pack,price` | What a pack costs. The new prices need only list what changes. |
| sales.csv | `date,dish,plates` | Plates sold on one day, such as `2026-11-03`. Rows for the same day add up. You're warned of a day that looks entered twice. |
| available.csv | `dish,from,to,weekdays` | A spell on the menu, including both dates, on days such as `Fri Sat`. A blank means no limit, so `Ayran,,,` is always. |

An amount is a number such as `1.5` or `1/4`, alone for pieces, or with `g`, `kg`, `oz`, `lb`, `ml`,
`cl`, `l` or `each`. Something that you sell just as you buy it needs a price but no recipe. A
recipe that nothing uses is named under the chart, in case it's a misspelling.

## How a dish is judged
A dish's sales are divided by the days when it was on the menu and the shop was open. The shop was open on
each date in sales.csv, even if the row says 0, and closed on any other.

It's **popular** if it sells at least 70% as much per day as the average dish. It's **profitable** if
a plate makes at least as much as the average plate on a day with every dish on, and makes something.

| | Not profitable | Profitable |
|-|-|-|
| **Popular** | Workhorse | Star |
| **Not popular** | Dog | Puzzle |

## Sections
`--by COLUMN` names the column of menu.csv that gives each dish's section, so that kebabs are compared
with kebabs. For the example, that's `--by section`. Each section gets its own two lines, its own table or
panel, and a total of profit and grill time per open day. The whole menu's total comes last. Open days are
still the whole shop's, a recipe may use another section's dish, and all the panels have one scale for
bubbles.

`--only NAME` shows just one section, with the same figures and bubble sizes, and the whole menu's total
and notes.

## A rise in every cost
`--rise PERCENT` takes the place of a file of new prices, and brings the same columns, totals, arrows and
notes. Give a number from -100 to 1000, such as `8`, `7.5%` or `-20` for a fall. The table and the chart
both say what you tried.

The percentage is added to a plate's exact cost, which is then rounded once, just as if you had retyped
every price. The table's cost is already rounded, so a sum on that may come out a little differently.

## Limits
### Recipes, amounts and sections
- A recipe that's entered again with new amounts adds to the old one.
- An amount of `5.000 g` is five grams.
- A no-break space inside an amount or a list of weekdays is refused.
- A misspelled section is a section of its own, though with one dish it says that it has nothing to compare.

### Sales
- Sales must be by the day. A weekly total would be charted as one day's.
- A dish on the menu with no rows of sales is taken to have sold nothing.
- A wrong year shows only in the printed period.
- Sales that are repeated for only part of a day, or entered three times, get no warning.

### Quarters and totals
- A one-day special counts fully in the averages.
- Quarters go by exact figures, so a dish can print as level with the popular line and be below it.
- A total is per open day, but a dish's figures are per day on the menu, so a column needn't add up to it.
  Each total is rounded only when it's printed, so the printed ones may not quite add up either.

### The chart
- Arrows cross today's profit line. Once new prices are adopted the line is redrawn, so a dish may not
  end where its arrow pointed.
- Arrows at one height can merge, and the notes tell them apart.
- Where bubbles or marks are heaped up, a dish whose line can't be told from its neighbors' is listed under the plot.
- The marks of more than twenty tiny bubbles in one corner could reach a quarter's name.

### The table
- The columns are padded for a fixed-width font. Letters that a viewer joins, or takes from another
  font, may push the rest of their row a little to one side.
- A tab in a name is printed as U+FFFD, the replacement character.

## How far you can trust it
The proofs cover the working out, whenever the command gives a result. They take your files and options as
they were read, and stop short of what's printed or drawn. Reading, printing and drawing are only tested.

### What is proved
- A plate's cost is the exact cost of the dish's own recipe, through any depth of sauces, rounded once
  to the nearest coin. Each ingredient is costed from its own price or recipe.
- A recipe with the same amount of the same ingredient on two lines is never costed.
- New prices replace just the ingredients that they list, and the new cost is as exact as the old.
- With `--rise`, a plate's new cost is its exact cost plus that percentage, rounded once to the nearest
  coin. A rise never makes a plate cheaper, a fall never makes one dearer, and 0 changes no cost, and so
  gives no arrow.
- A dish's sales per day are all its plates, divided by the open days when it was on the menu. Each of
  those days counts once, and a day off never does.
- A day is flagged as entered twice exactly when it sold something, and each of its sales appears an even
  number of times. Rows of 0 plates don't count. So a day that's pasted twice is caught, but not if you
  then add or correct one sale.
- Each dish that was on the menu on an open day is counted once, with its own price, costs, sales and grill
  time. The rest sold nothing, and are set aside by name.
- The two lines fall as described above, and a dish's quarter is its side of them.
- Of the dishes that are compared, the one that sells most per day on the menu is always popular, though
  the one that sold most in all may not be. A dish that sold nothing never is.
- The plate that makes the most is profitable if it makes anything. One that makes no money is never a Star
  or a Puzzle.
- With `--by`, each dish that's counted is in exactly one section. A section has lines unless it sold
  nothing, and they come from its own dishes alone.
- Changing a dish's menu price or plates sold never moves another section's lines, quarters or arrows, so
  long as the shop's open days stay the same.
- A total adds up the profit or grill time of every plate sold, with no rounding beyond the plate's cost.
  Until they're rounded for printing, the sections' totals add up to the whole menu's. That each total
  covers the right dishes, and is divided by the shop's open days, is only tested.
- `--only` keeps the section that you name, and changes no figure.
- Each dish in a plot is given one bubble, and an arrow exactly when its new cost takes its profit across
  today's line. Their sizes and places, and that they're drawn, are only tested.
- Once a mistake is found, no chart or table is printed or saved, and the exit code is 1.

### What is only tested
- Tests check that every row of a file is read and goes to the right dish, recipe or section, with its numbers,
  units and dates. They check that mistakes are found, and that files with none are accepted. That includes
  refusing a line break in a cell, and knowing `0.2 kg` for a repeat of `200 g`. Extra spaces in a name or
  around a cell have to change no figure or quarter.
- Tests check how options such as `--rise` and `--coin` are read, that one is refused if it's given twice, and
  that the output says what rise was tried.
- test/model.py compares the printed figures, quarters, totals and warnings, in both the table and the chart,
  with a separate model. It does so with and without sections, new prices or a rise. It uses 300 random shops
  with every unit and six coins, and one with 500 dishes and ten years of sales.
- test/damaged.py makes over 12,000 slips in the files, and each has to be refused or charted just as the
  model says. Another test asks that a wrong letter in any name or heading be pointed out.
- Tests read the SVG to check that panels, bubbles, labels, lines, curves and arrows are in place.
  - Areas are proportional across all panels. No bubble is drawn over a smaller one or touches a quarter's
    name, and each tiny one has its own marks.
  - No two labels on the page read alike.
  - A label's line ends on its own bubble and clear of the others, or at its own marks and in its own quarter.
    No line comes near another dish's marks.
  - At most one curve is above the best dish.
- test/visible.py checks that dishes and arrows can be seen, by having Chromium paint awkward menus with and
  without each. No other viewer is tried.
- test/columns.py checks that each figure appears under its own heading, by having Chromium lay out tables with
  Arabic and Hebrew. For other right-to-left scripts, it checks just the order of the cells.

`stet prove` checks the proofs, and `stet test --scripts` runs the tests. The scripts in test/ need python3,
and the two that use Chromium are skipped if it isn't there.

### What is checked on every call
It isn't proved that nothing is divided by zero, that each recipe is costed after its sauces, or that reducing
a fraction leaves no remainder. Those are checked as the command runs, and if one failed, it would stop with
no output.

### What isn't checked
A slip that leaves a valid file is charted as written. That could be a wrong digit, a deleted row, or one
dish's name in place of another's. Labels are placed by an estimate of the font's width.
