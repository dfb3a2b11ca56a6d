# Notes

## Open questions
- **What if two whole names read alike?** `Lamb shish` with one space and with two are different dishes,
  but no label could tell them apart. The larger bubble gets the label, and the other is listed under the
  chart with its figures. The alternative is to refuse such a menu.

## Rules that must always hold
1. A plate's cost is the exact cost of all that's in it, through every sauce within a sauce, rounded
   to the smallest coin once.
2. A dish is never made to look unpopular by days when it was off the menu.
3. Each dish is in the quarter that its figures put it in, and one that makes no money is never
   called profitable.
4. A dish has an arrow exactly when the new prices would put it in another quarter.
5. A bubble's area is proportional to its grill time.
6. No small bubble is hidden: every dish that was on the menu can be seen, however little grill it uses.
7. A mistake in my files is pointed out, and never turns into a chart that looks right.
8. No row of my files is lost without a word.
9. A recipe, or a whole day's sales, entered twice is always pointed out.
10. No two dishes on a chart have the same label.

## Other rules
- The lines are at 70% of the average dish's sales per day, and at the profit of the average plate.
- Arrows cross today's lines, so a dish whose cost doesn't change never gets one.
- Only a line between quarters is a boundary. Crossing a curve, or falling into a loss within one quarter,
  gets no arrow, though a note under the chart reports the loss.
- Busy and quiet days count alike, so a Monday special can be Monday's best seller and still be unpopular.
- Grill time is per day on the menu, like sales.
- A date with no row in the sales is closed.
- A recipe that nothing uses gets a note under the chart and the table, and doesn't stop the command.
- A file in the folder that's a link out of it is refused, with exit code 2.
- Exactly half a coin rounds up.
- A menu price has to be a whole number of coins. An ingredient's price may have any number of places.
- Names match whatever their case, and spaces around a cell are ignored. Accents count, but i, ı, I and
  İ are all one letter, so that Turkish names match their capitals.
- A sale on a day when the dish was off the menu is a mistake, unless it's of 0 plates. So are negative
  numbers, a period in which nothing was sold, a new price for something that had no old one, and a
  file of new prices that lists none.
- A line break in a cell is a mistake in any file and column, even a heading or an ignored one. So is a
  quote that's never closed. The message gives the line where the row begins, and says that a stray `"`
  may be the cause.
- A line with the same recipe, ingredient and amount as an earlier one is a mistake, reported at the later
  line and naming the earlier. `0.2 kg` is the same amount as `200 g`, and `makes` isn't compared.
- Leaving aside rows of 0 plates, a date is suspect if it has rows, and each of them (same dish, same
  plates) appears an even number of times, anywhere in sales.csv. Its rows still add up, but the table
  ends with `Sales that may be entered twice: 2027-01-04, 2027-01-05.`, earliest first. More than seven
  end like `2027-01-07 and 2 more.` The notes under the chart give the same warning and dates.
- Weight, volume and pieces are never converted into each other.
- Only the first mistake is reported, and then nothing is written. `--out` never overwrites an input.
- A dish that wasn't on the menu on any open day is listed, but isn't plotted or counted in the averages.
- A bubble that's too small to notice keeps its true area, and gets four slanting marks that point at it.
  A dish with no grill time is just the marks. If several are in one place, each has its own marks,
  further out or at another slant.
- Dishes with the same profit, sales and grill time are drawn in the same place, and each is named.
- A label is cut to 32 columns, and the bubble's tooltip has the whole name. But where cutting would make
  two labels read alike, both names are given whole, on more than one line if need be. Capitals, extra
  spaces and invisible characters don't tell labels apart.
- A dish with no room for a label is listed under the chart. The notes there give names in full.
- Curves are drawn at round amounts of daily profit, and not for losses.
