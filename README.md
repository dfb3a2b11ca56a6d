# Menu Profit Bubbles

Shows which dishes earn their place on the grill. It reads a folder of CSV files and draws an SVG
chart of sales per day against profit per plate. A bubble's area is the dish's grill time, dashed
curves join points of equal daily profit, and arrows mark the dishes that new ingredient prices would
move to another quarter.

    stet build
    tmp/main example --currency £ --new-prices example/new-prices.csv -o tmp/chart.svg
    tmp/main example --currency £ --table
    tmp/main example --currency £ --rise 8 --table
    tmp/main example --currency £ --by section -o tmp/sections.svg
    tmp/main example --currency £ --by section --only wraps --table

Without `-o` the output is printed. `--table` gives the figures as text, with each dish's profit per
minute on the grill. The smallest coin is 0.01, unless you give another, as in `--coin 0.05`. The exit
code is 1 for a mistake in a file, 2 for a wrong option or a file that can't be read, and 3 if the
output can't be written. An option with a value can be given only once, so put all your new prices in
one file.

## The files
example/ has a week at a kebab house. The files are UTF-8, with commas between cells and a decimal
point. Each needs all the headings below, and any other columns are ignored. A cell in quotes may hold
commas and doubled quotes, but no cell may hold a line break, so don't use `"` as a ditto mark. Spaces
around a cell or its quotes are ignored. Names match whatever their case, and however many spaces or tabs
are between their words.

| File | Headings | A row is |
|-|-|-|
| menu.csv | `dish,price,grill_seconds` | A dish, what you keep of its price after tax, and its grill time per plate. For `--by`, add a column for its section. |
| recipes.csv | `recipe,makes,ingredient,amount` | One line of a dish or a sauce. The ingredient may be another recipe. Give `makes` on any one line, or leave it blank for one plate. Different amounts of one ingredient add up, but the same amount twice is a mistake. |
| prices.csv, and the new prices | `ingredient,pack,price` | What a pack costs. The new prices need only list what changes. |
| sales.csv | `date,dish,plates` | Plates sold on one day, such as `2026-11-03`. Rows for the same day add up. You're warned of a day that looks entered twice. |
| available.csv | `dish,from,to,weekdays` | A spell on the menu, including both dates, on days such as `Fri Sat`. A blank means no limit, so `Ayran,,,` is always. |

An amount is a number such as `1.5` or `1/4`, alone for pieces, or with `g`, `kg`, `oz`, `lb`, `ml`,
`cl`, `l` or `each`. Something that you sell just as you buy it needs a price but no recipe. A
recipe that nothing uses is named under the chart, in case it's a misspelling.

## How a dish is judged
Its sales are divided by the days when it was on the menu and the shop was open. The shop was open on
each date in sales.csv, even if the row says 0.

It's **popular** if it sells at least 70% as much per day as the average dish. It's **profitable** if
a plate makes at least as much as the average plate on a day with every dish on, and makes something.

| | Not profitable | Profitable |
|-|-|-|
| **Popular** | Workhorse | Star |
| **Not popular** | Dog | Puzzle |

## Sections
`--by COLUMN` names the column of menu.csv that gives each dish's section, so that kebabs are compared
with kebabs. Each section gets its own two lines, its own table or panel, and a total of profit and grill
time per open day. The whole menu's total comes last. Open days are still the whole shop's, a recipe may
use another section's dish, and all the panels have one scale for bubbles.

`--only NAME` shows just one section, with the same figures and bubble sizes, and the whole menu's total
and notes.

## A rise in every cost
`--rise PERCENT` takes the place of a file of new prices, and brings the same columns, totals, arrows and
notes. Give a number from -100 to 1000, such as `8`, `7.5%` or `-20` for a fall. The table and the chart
both say what you tried.

The percentage is added to a plate's exact cost, which is then rounded once, just as if you had retyped
every price. The table's cost is already rounded, so a sum on that may come out a little differently.

## Limits
- Arrows cross today's profit line. Once new prices are adopted the line is redrawn, so a dish may not
  end where its arrow pointed.
- Sales must be by the day. A weekly total would be charted as one day's.
- A one-day special counts fully in the averages.
- A recipe entered again with new amounts adds to the old one.
- A dish on the menu with no rows of sales is taken to have sold nothing.
- `5.000 g` is five grams.
- Arrows at one height can merge, and the notes tell them apart.
- Quarters go by exact figures, so a dish can print as level with the popular line and be below it.
- A wrong year shows only in the printed period.
- Sales that are repeated for only part of a day, or entered three times, get no warning.
- A misspelled section is a section of its own, though with one dish it says that it has nothing to compare.
- A total is per open day, but a dish's figures are per day on the menu, so a column needn't add up to it.
- Where bubbles or marks are heaped up, a dish whose line can't be told from its neighbors' is listed under the plot.
- The table's columns are padded for a fixed-width font. Letters that a viewer joins, or takes from another
  font, may push the rest of their row a little to one side.
- The marks of more than twenty tiny bubbles in one corner could reach a quarter's name.

## How far you can trust it
The proofs cover the working out, whenever the command gives a result. They take your files and options as
they were read, and stop short of what's printed or drawn. Reading, printing and drawing are only tested.

**Proved:**
- A plate's cost is the exact cost of the dish's own recipe, through any depth of sauces, rounded once
  to the nearest coin. Each ingredient is costed from its own price or recipe.
- A recipe with the same amount of the same ingredient on two lines is never costed.
- New prices replace just the ingredients that they list, and the new cost is as exact as the old.
- With `--rise`, a plate's new cost is its exact cost plus that percentage, rounded once to the nearest
  coin. A rise never makes a plate cheaper, a fall never makes one dearer, and 0 changes no cost, and so
  gives no arrow.
- A dish's sales per day are all its plates, divided by the open days when it was on the menu. Each of
  those days counts once, and a day off never does.
- A day is flagged as entered twice exactly when it sold something, and each of its sales appears an even
  number of times. Rows of 0 plates don't count. So a day that's pasted twice is caught, but not if you
  then add or correct one sale.
- Each dish that was on the menu on an open day is counted once, with its own price, costs, sales and grill
  time. The rest sold nothing, and are set aside by name.
- The two lines fall as described above, and a dish's quarter is its side of them.
- Of the dishes that are compared, the one that sells most per day on the menu is always popular, though
  the one that sold most in all may not be. A dish that sold nothing never is.
- The plate that makes the most is profitable if it makes anything. One that makes no money is never a Star
  or a Puzzle.
- With `--by`, each dish that's counted is in exactly one section. A section has lines unless it sold
  nothing, and they come from its own dishes alone.
- Changing a dish's menu price or plates sold never moves another section's lines, quarters or arrows, so
  long as the shop's open days stay the same.
- A total adds up the profit or grill time of every plate sold, with no rounding beyond the plate's cost.
  Until they're rounded for printing, the sections' totals add up to the whole menu's. That each total
  covers the right dishes, and is divided by the shop's open days, is only tested.
- `--only` keeps the section that you name, and changes no figure.
- Each dish in a plot is given one bubble, and an arrow exactly when its new cost takes its profit across
  today's line. Their sizes and places, and that they're drawn, are only tested.
- Once a mistake is found, no chart or table is printed or saved, and the exit code is 1.

**Only tested:**
- Reading the files: that every row is read and goes to the right dish, recipe or section, its numbers,
  units and dates, finding the mistakes, and accepting files that have none. That includes refusing a line break in
  a cell, knowing `0.2 kg` for a repeat of `200 g`, and that extra spaces in a name or around a cell change
  no figure or quarter.
- Reading the options, such as `--rise` and `--coin`, refusing one that's given twice, and the words that
  say what rise was tried.
- The figures, quarters, totals and warnings as they're printed. test/model.py compares the table and the
  chart with a separate model, with and without sections, new prices or a rise, on 300 random shops with
  every unit and six coins, and on one with 500 dishes and ten years of sales.
- That a figure appears under its own heading. test/columns.py has Chromium lay out tables with Arabic and
  Hebrew, and checks just the order of the cells for other right-to-left scripts. It's skipped if there's no
  Chromium.
- Damaged files. test/damaged.py makes over 12,000 slips, and each has to be refused or charted just
  as the model says. Another test asks that a wrong letter in any name or heading be pointed out.
- The picture. Tests read the SVG to check that areas are proportional across all panels, that no bubble
  is drawn over a smaller one or touches a quarter's name, that each tiny one has its own marks, that no two
  labels on the page read alike, that a label's line ends on its own bubble and clear of the others, or at
  its own marks and in its own quarter, that no line comes near another dish's marks, that at most one curve
  is above the best dish, and that panels, bubbles, labels, lines, curves and arrows are in place.
- That dishes and arrows can be seen. test/visible.py has Chromium paint awkward menus with and without
  each, and is skipped if there's no Chromium. No other viewer is tried.

**Checked on every call,** and not proved: that nothing is divided by zero, that each recipe is costed
after its sauces, and that reducing a fraction leaves no remainder. If one failed, the command would
stop with no output.

**Not checked:** a slip that leaves a valid file, such as a wrong digit, a deleted row, or one dish's
name in place of another's, is charted as written. Labels are placed by an estimate of the font's width.

The scripts in test/ need python3, and `stet test --scripts` runs them.
