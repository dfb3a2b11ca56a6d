# Reviews

## 2027-01-09, after `--rise`
I found three bugs. None is in the costs, days, lines or totals of the files that the command reads.

**Tried:** the edges of `--rise`, `--coin`, `--by` and `--only`; odd names, numbers, dates, quotes and line
endings; files that are empty, cut short, doubled, linked or piped; `--out` onto an input by five routes,
and printing to a full disk. 8,000 random shops, some with 17-digit figures, gave no panic, no broken SVG,
no bubble or curve outside its frame and no dish without a name. I looked at crowded, right-to-left and
high-priced charts in Chromium. 3,000 dishes take under half a second. Ten years of 60 dishes, with a row
of available.csv for each dish and day and 1.8 million rows of sales, take 5 s.

### Bugs, worst first
**1. Given two files of new prices, the command drops the first without a word.**
- Input: under the usual headings, fish.csv has `Whole sea bass,6,54.00` and veg.csv has `Onions,10 kg,8`.
  Run `tmp/main example --new-prices fish.csv --new-prices veg.csv`.
- Right: use both lists, or refuse the option with exit 2. Rule 8 says that no row is lost without a word,
  and as a list need only have what changes, an owner may well keep one for each supplier. With fish.csv
  alone, Sea bass falls from 8.13 to 4.63 a plate, and from Puzzle to Dog.
- Got: exit 0, no arrow, and "No dish would change quarter". Nothing says which file was used. It's the
  same if fish.csv doesn't exist. The last `--rise` or `--only` wins too, but there the output shows it.

**2. Among several dishes with no grill time, a label's line can miss its own marks.**
- Input: one day, with everything always on the menu and bought ready to sell. Can 1 to Can 13 each sell
  5 at 1.50, cost 0.45 and have no grill time. After them come Shish (30 at 12) and Wrap (60 at 7), which
  each cost 2 and take 300 seconds.
- Right: NOTES.md says that a label's line ends on its own outline or at its marks, and README.md that a
  dish whose line can't be told from its neighbors' is listed under the plot.
- Got: the lines of Can 5 and Can 6 end exactly on another dish's mark, 16 pixels from their own. Can 13's
  stops in blank space, 27 pixels from its own. Can 11 is a Dog, but its label and its whole line are
  among the Workhorses, ending at 9.4 a day. Seven cans are enough for a line to end on another's mark.
  On a menu of 71 dishes with varied sales, six Dogs' lines ended among the Workhorses.

**3. A space beside a quoted cell makes a good file a mistake.**
- Input: in example/menu.csv, change the Wings row to `Wings, 6.00, 660, "Grill, hot"`.
- Right: a chart, as `Wings, 6.00, 660, Grill` gives. NOTES.md says that spaces around a cell are ignored,
  and README.md that a cell in quotes may hold commas.
- Got: exit 1, `menu.csv, line 9: an unquoted cell contains a quote`, though the cell is in quotes.
  `"Wings" ,6.00,660,Grill` is refused too, with `there's text after a cell's closing quote`.

### For the owner to decide
These follow README.md and NOTES.md, but could mislead. The figures are from example/ unless others are given.
- **Should a one-day special count as much as an everyday dish in the averages?** Add a wrap like the
  Chicken wrap at 5.00, on for one day, that sells 150. Four other dishes change quarter, and Lamb shish is
  no longer a Star. On a menu of two, a Shish that sold 900 in 30 days is unpopular beside a special that
  sold 100 in one.
- **Should the line move with `--rise`?** `--rise 60` gives five arrows. Once those prices are typed in,
  four of the five dishes are in the quarter where they began, and Chicken wrap, with no arrow, is a Star.
- **Should a day that's nearly all doubled get a warning?** Paste 2026-11-07 twice, and add a late
  `2026-11-07,Ayran,1`. The warning goes, and Halloumi wrap is a Workhorse instead of a Dog. A week entered
  three times gets none either. Rule 9 says "always".
- **Should a date far from the rest get a warning?** Type 2025 for 2026 in the first sale of Wings. That adds
  an open day, so every everyday dish sells a seventh less, and Halloumi wrap is again a Workhorse. Only the
  printed period says why.
- **Should a dish that costs far more than its price get a warning?** A pack of chicken thigh typed as
  `5.000 g`, for 5 kg, is read as 5 g. Nine dishes change quarter, and Ayran becomes a Star.
- **Should marks have their quarter's color?** They're always black. If Cola makes 1.05, Lemonade 1.04, and
  the line is at 1.05, both seem to be on it, and the chart doesn't show that only Cola is a Star. A crowd of
  marks can also strike through the figure in "popular from".
- **Is `--rise` right to start from the exact cost?** This is the open question in NOTES.md. With `--rise 8`,
  Lamb shish goes from 4.07 to 4.39, where a sum on the printed cost gives 4.40. It agrees with SPEC.md's
  single rounding, so I'd keep it.
