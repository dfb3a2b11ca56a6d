# Notes

## Open questions
None.

## Rules that must always hold
1. A plate's cost is the exact cost of all that's in it, through every sauce within a sauce, rounded
   to the smallest coin once.
2. A dish is never made to look unpopular by days when it was off the menu.
3. Each dish is in the quarter that its figures put it in, and one that makes no money is never
   called profitable.
4. A dish has an arrow exactly when the new prices would put it in another quarter.
5. A bubble's area is proportional to its grill time.
6. No small bubble is hidden: every dish that was on the menu can be seen, however little grill it uses.
   In a section that sold nothing it's named instead, and `--only` leaves out the other sections' dishes.
7. A mistake in my files is pointed out, and never turns into a chart that looks right.
8. No row of my files is lost without a word.
9. An exact repeat is always pointed out: a recipe's line with the same ingredient and amount as another,
   or a day's sales entered exactly twice, with no sale added or changed.
10. No two dishes on a page have the same label, even in different panels.
11. Changing a dish's menu price or plates sold never changes a quarter or an arrow in another section,
    so long as the shop's open days stay the same.
12. Each dish is in exactly one section, and the sections' exact totals add up to the whole menu's.
13. Equal grill time has equal area in every panel.
14. `--rise 0` changes no cost and gives no arrow.
15. A rise never makes a plate cheaper, and a fall never makes one dearer.
16. No file or value that I give the command is ignored without a word.
17. Extra spaces between the words of a name, or around a cell, never change a figure or a quarter.
18. A label's line never points at another dish's marks.

## Other rules
- The lines are at 70% of the average dish's sales per day, and at the profit of the average plate.
  With `--by`, each section has its own, from its dishes alone.
- The column that `--by` names has to be in menu.csv once, with no blank cell. Its heading and its cells
  match as names do. Sections take their order and spelling from their first row.
- A total counts every plate sold, at its profit a plate, and is divided by the shop's open days. It's
  rounded only when printed, so the printed totals may not quite add up.
- A section where just one dish had a day on the menu is still judged, and says that there's nothing to
  compare it with. One that sold nothing has no lines, table, panel or total, and names all its dishes.
- `--only` changes no figure or bubble size, and keeps the whole menu's total and notes. It's a wrong option
  without `--by`, or if it names no section, but a mistake in a file is reported before an unknown name.
- Under a panel are its total, what the new prices would do to its dishes, and those with no label. The
  key, and the whole menu's total and notes, come once at the end.
- An option with a value is a wrong option if it's given twice, even with the same value, and the message
  names it. `-o` and `--out` are one option. `--table` may be repeated.
- `--rise` takes a decimal from -100 to 1000, with or without a `%` straight after it. `+8`, `.5` and `8.`
  are numbers, but `1/2`, `7,5` and `1e2` aren't. Anything else is a wrong option, and so is `--rise` with
  `--new-prices`. Each of those messages names `--rise`.
- With `--rise`, the table's notes begin with `New prices: every cost up 7.5%.`, and the chart says so once,
  after the period at the top. A fall reads `down 20%`, and both `0` and `-0` read `up 0%`. The number is
  never rounded, and has no needless zeros.
- Each figure in the table appears under its own heading, whatever script the symbol or a name is in. For
  that, a cell with right-to-left text has an invisible mark, U+200E, on both sides. No other cell has one.
- Arrows cross today's lines, so a dish whose cost doesn't change never gets one.
- Only a line between quarters is a boundary. Crossing a curve, or falling into a loss within one quarter,
  gets no arrow, though a note under the chart reports the loss.
- Busy and quiet days count alike, so a Monday special can be Monday's best seller and still be unpopular.
- Grill time is per day on the menu, like sales.
- A date with no row in the sales is closed.
- A recipe that nothing uses gets a note under the chart and the table, and doesn't stop the command.
- A file in the folder that's a link out of it is refused, with exit code 2.
- Exactly half a coin rounds up.
- A menu price has to be a whole number of coins. An ingredient's price may have any number of places.
- Names match whatever their case, and spaces around a cell are ignored. Accents count, but i, ı, I and
  İ are all one letter, so that Turkish names match their capitals.
- Any run of spaces inside a name counts as one space, in dishes, recipes, ingredients, sections, headings,
  `--by` and `--only`. Tabs, no-break spaces and Unicode's other spaces are spaces too. A name keeps the
  spelling of its first row, and two menu rows that differ only in their spaces are one dish listed twice.
- A sale on a day when the dish was off the menu is a mistake, unless it's of 0 plates. So are negative
  numbers, a period in which nothing was sold, a new price for something that had no old one, and a
  file of new prices that lists none.
- Spaces of any kind before an opening quote or after a closing one are ignored, in headings too. Any other
  text there is a mistake.
- A line break in a cell is a mistake in any file and column, even a heading or an ignored one. So is a
  quote that's never closed. The message gives the line where the row begins, and says that a stray `"`
  may be the cause.
- A line with the same recipe, ingredient and amount as an earlier one is a mistake, reported at the later
  line and naming the earlier. `0.2 kg` is the same amount as `200 g`, and `makes` isn't compared.
- Leaving aside rows of 0 plates, a date is suspect if it has rows, and each of them (same dish, same
  plates) appears an even number of times, anywhere in sales.csv. Its rows still add up, but the table
  ends with `Sales that may be entered twice: 2027-01-04, 2027-01-05.`, earliest first. More than seven
  end like `2027-01-07 and 2 more.` The notes under the chart give the same warning and dates.
- Weight, volume and pieces are never converted into each other.
- Only the first mistake is reported, and then nothing is written. `--out` never overwrites an input.
- A dish that wasn't on the menu on any open day is listed, but isn't plotted or counted in the averages.
- A bubble that's too small to notice keeps its true area, and gets four slanting marks that point at it.
  A dish with no grill time is just the marks. If several are in one place, each has its own marks,
  further out or at another slant.
- Dishes with the same profit, sales and grill time are drawn in the same place, and each is named.
- A label is cut to 32 columns, and the bubble's tooltip has the whole name. But where cutting would make
  two labels read alike, both names are given whole, on more than one line if need be. Capitals, extra
  spaces and invisible characters don't tell labels apart.
- Of names on one page that read alike even when whole, as when one has an invisible character,
  the largest bubble gets the label, and the others are listed with their figures.
- A label's line is drawn over the bubbles, and ends on its own bubble's outline or at its marks, clear of
  any other outline. Unless the bubble is very small, it ends in a dot, and if another covers the outline
  there, a piece of that is drawn again. Outlines that are within 4 pixels all the way round count as
  one for this.
- For a dish that's shown by marks, the line ends within 3 pixels of them and inside its own quarter. The
  whole of every label's line keeps 4 pixels from other dishes' marks. So of many tiny dishes in one place,
  only the three with the outermost marks can have labels.
- No bubble touches a quarter's name.
- A dish with no room for a label, or for such a line, is listed under the chart. The notes there give
  names in full.
- Curves are drawn at round amounts of daily profit, and not for losses. At most one lies above the plot's
  best daily profit at today's prices. There are at least three, or just one if no dish makes anything.
