# Notes

## Open questions
None.

## Rules that must always hold
1. A plate's cost is the exact cost of all that's in it, through every sauce within a sauce, rounded
   to the smallest coin once.
2. A dish is never made to look unpopular by days when it was off the menu.
3. Each dish is in the quarter that its figures put it in, and one that makes no money is never
   called profitable.
4. A dish has an arrow exactly when the new prices would put it in another quarter.
5. A rise never makes a plate cheaper, and a fall never makes one dearer. `--rise 0` changes no cost and
   gives no arrow.
6. Each dish is in exactly one section, and the sections' exact totals add up to the whole menu's.
7. Changing a dish's menu price or plates sold never changes a quarter or an arrow in another section,
   so long as the shop's open days stay the same.
8. A bubble's area is proportional to its grill time, on one scale for every panel.
9. No small bubble is hidden: every dish that was on the menu can be seen, however little grill it uses.
   In a section that sold nothing it's named instead, and `--only` leaves out the other sections' dishes.
10. No two dishes on a page have the same label, even in different panels.
11. A label's line never points at another dish's marks.
12. A mistake in my files is pointed out, and never turns into a chart that looks right.
13. No file, row or value that I give the command is lost or ignored without a word.
14. An exact repeat is always pointed out: a recipe's line with the same ingredient and amount as another,
    or a day's sales entered exactly twice, with no sale added or changed.
15. Extra spaces between the words of a name, or around a cell, never change a figure or a quarter.

## Other rules
These are the ones that neither SPEC.md nor README.md gives.

### Options
- An option with a value can't be repeated even with the same value, and the message names it. `-o` and
  `--out` are one option. `--table` may be repeated.
- `--only` is a wrong option without `--by`, or if it names no section, but a mistake in a file is reported
  before an unknown name.
- For `--rise`, a `%` has to come straight after the number. `+8`, `.5` and `8.` are numbers, but `1/2`,
  `7,5` and `1e2` aren't. Anything else is a wrong option, and so is `--rise` with `--new-prices`. Each of
  those messages names `--rise`.
- `--out` never overwrites an input. That's refused with exit code 2, and so is a file in the folder that's
  a link out of it.

### Names
- Dishes, recipes, ingredients, sections, headings, `--by` and `--only` all match as names do. Accents
  count, but i, ı, I and İ are all one letter, so that Turkish names match their capitals.
- No-break spaces and Unicode's other spaces count as spaces, in a name, around a cell and beside a quote.
- A name keeps the spelling of its first row, and sections come in the order of their first rows.

### Mistakes in the files
- Only the first mistake is reported.
- These are mistakes: a negative number, a dish that's listed twice (even with other spaces), a sale of more
  than 0 plates on a day when the dish was off the menu, a period in which nothing was sold, a new price for
  something that had no old one, and a file of new prices that lists none.
- A menu price has to be a whole number of coins. An ingredient's price may have any number of places.
- Weight, volume and pieces are never converted into each other.
- The column that `--by` names has to be in menu.csv once, with no blank cell.
- Anything but spaces before an opening quote, or after a closing one, is a mistake.
- A line break in a cell is a mistake even in a heading or an ignored column, and so is a quote that's never
  closed. The message gives the line where the row begins, and says that a stray `"` may be the cause.
- A repeated line of a recipe is reported at the later line, and names the earlier. `makes` isn't compared.

### Figures
- Exactly half a coin rounds up.
- Grill time is per day on the menu, like sales.
- Busy and quiet days count alike, so a Monday special can be Monday's best seller and still be unpopular.
- A dish that wasn't on the menu on any open day is listed, but isn't plotted or counted in the averages.
- A section where just one dish had a day on the menu is still judged, and says that there's nothing to
  compare it with. One that sold nothing has no table, panel or total, and names all its dishes.
- In the table, a cell with right-to-left text has an invisible mark, U+200E, on both sides, to keep each
  figure under its own heading. No other cell has one.

### Notes under the table and the chart
- The table and the chart have the same notes about the whole menu, and none of them stops the command.
- A day's repeated rows may be anywhere in sales.csv, and still add up. The table then ends with
  `Sales that may be entered twice: 2027-01-04, 2027-01-05.`, earliest first. More than seven end like
  `2027-01-07 and 2 more.`
- With `--rise`, the table's notes begin with `New prices: every cost up 7.5%.`, and the chart says so once,
  after the period at the top. A fall reads `down 20%`, and both `0` and `-0` read `up 0%`. The number is
  never rounded, and has no needless zeros.
- Under a panel are its total, what the new prices would do to its dishes, and those with no label. The
  key, and the whole menu's total and notes, come once at the end. Notes give names in full.

### Bubbles, arrows and curves
- A bubble that's too small to notice keeps its true area, and gets four slanting marks that point at it.
  A dish with no grill time is just the marks. If several are in one place, each has its own marks,
  further out or at another slant.
- Dishes with the same profit, sales and grill time are drawn in the same place, and each is named.
- Crossing a curve, or falling into a loss within one quarter, gets no arrow, though a note under the chart
  reports the loss.
- Curves are drawn at round amounts of daily profit, and not for losses. The best dish, which only one curve
  may lie above, is the plot's best at today's prices. There are at least three curves, or just one if no
  dish makes anything.

### Labels
- A label is cut to 32 columns, and the bubble's tooltip has the whole name. But where cutting would make
  two labels read alike, both names are given whole, on more than one line if need be. Capitals, extra
  spaces and invisible characters don't tell labels apart.
- Of names on one page that read alike even when whole, as when one has an invisible character,
  the largest bubble gets the label, and the others are listed with their figures. So is a dish with no
  room for a label.
- A label's line is drawn over the bubbles. Unless its bubble is very small, it ends in a dot, and if another
  covers the outline there, a piece of that is drawn again. Outlines that are within 4 pixels all the way
  round count as one, so the line needn't end clear of those.
- For a dish that's shown by marks, the line ends within 3 pixels of them. The whole of every label's line
  keeps 4 pixels from other dishes' marks. So of many tiny dishes in one place, only the three with the
  outermost marks can have labels.
