# Menu Profit Bubbles

Shows which dishes earn their place on the grill. It reads a folder of CSV files and draws an SVG
chart of sales per day against profit per plate. A bubble's area is the dish's grill time, dashed
curves join points of equal daily profit, and arrows mark the dishes that new ingredient prices would
move to another quarter.

    stet build
    tmp/main example --currency £ --new-prices example/new-prices.csv -o tmp/chart.svg
    tmp/main example --currency £ --table

Without `-o` the output is printed. `--table` gives the figures as text, with each dish's profit per
minute on the grill. The smallest coin is 0.01, unless you give another, as in `--coin 0.05`. The exit
code is 1 for a mistake in a file, 2 for a wrong option or a file that can't be read, and 3 if the
output can't be written.

## The files
example/ has a week at a kebab house. The files are UTF-8, with commas between cells and a decimal
point. Each needs all the headings below, and any other columns are ignored.

| File | Headings | A row is |
|-|-|-|
| menu.csv | `dish,price,grill_seconds` | A dish, what you keep of its price after tax, and its grill time per plate. |
| recipes.csv | `recipe,makes,ingredient,amount` | One line of a dish or a sauce. The ingredient may be another recipe. Give `makes` on any one line, or leave it blank for one plate. |
| prices.csv, and the new prices | `ingredient,pack,price` | What a pack costs. The new prices need only list what changes. |
| sales.csv | `date,dish,plates` | Plates sold on one day, such as `2026-11-03`. Rows for the same day add up. |
| available.csv | `dish,from,to,weekdays` | A spell on the menu, including both dates, on days such as `Fri Sat`. A blank means no limit, so `Ayran,,,` is always. |

An amount is a number such as `1.5` or `1/4`, alone for pieces, or with `g`, `kg`, `oz`, `lb`, `ml`,
`cl`, `l` or `each`. Something that you sell just as you buy it needs a price but no recipe.

## How a dish is judged
Its sales are divided by the days when it was on the menu and the shop was open. The shop was open on
each date in sales.csv, even if the row says 0.

It's **popular** if it sells at least 70% as much per day as the average dish. It's **profitable** if
a plate makes at least as much as the average plate on a day with every dish on, and makes something.

| | Not profitable | Profitable |
|-|-|-|
| **Popular** | Workhorse | Star |
| **Not popular** | Dog | Puzzle |

## How far you can trust it
Proved:
- A plate's cost is the exact cost of its recipe, through any depth of sauces, rounded once to the
  nearest coin. Reading the recipes, the prices and their units is only tested.
- Open days outside a dish's spells don't change the number of days that its sales are divided by.
  That each day inside them counts once is only tested.
- A dish's quarter is decided by its side of the two lines, and one that makes no money is never a Star
  or a Puzzle. Where the lines fall is only tested.
- A dish counts as moving exactly when its new cost takes its profit across the line. Drawing the
  arrow is only tested.

Only tested: the whole picture. Tests read the SVG of generated menus to check that areas are
proportional, that no bubble is drawn over a smaller one, that tiny ones are marked, and that curves
and arrows are where they should be. The built program is also compared with a separate model, on up
to 500 dishes and ten years of sales. Labels are placed by an estimate of the font's width.
