# Reviews
The four bugs below have been fixed, and the owner has settled the questions. NOTES.md and README.md say
what holds today.

## 2027-01-09, after `--rise`
I found three bugs. None is in the costs, days, lines or totals of the files that the command reads.

**Tried:** the edges of `--rise`, `--coin`, `--by` and `--only`; odd names, numbers, dates, quotes and line
endings; files that are empty, cut short, doubled, linked or piped; `--out` onto an input by five routes,
and printing to a full disk. 8,000 random shops, some with 17-digit figures, gave no panic, no broken SVG,
no bubble or curve outside its frame and no dish without a name. I looked at crowded, right-to-left and
high-priced charts in Chromium. 3,000 dishes take under half a second. Ten years of 60 dishes, with a row
of available.csv for each dish and day and 1.8 million rows of sales, take 5 s.

### Bugs, worst first
**1. Given two files of new prices, the command drops the first without a word.**
- Input: under the usual headings, fish.csv has `Whole sea bass,6,54.00` and veg.csv has `Onions,10 kg,8`.
  Run `tmp/main example --new-prices fish.csv --new-prices veg.csv`.
- Right: use both lists, or refuse the option with exit 2. Rule 8 says that no row is lost without a word,
  and as a list need only have what changes, an owner may well keep one for each supplier. With fish.csv
  alone, Sea bass falls from 8.13 to 4.63 a plate, and from Puzzle to Dog.
- Got: exit 0, no arrow, and "No dish would change quarter". Nothing says which file was used. It's the
  same if fish.csv doesn't exist. The last `--rise` or `--only` wins too, but there the output shows it.

**2. Among several dishes with no grill time, a label's line can miss its own marks.**
- Input: one day, with everything always on the menu and bought ready to sell. Can 1 to Can 13 each sell
  5 at 1.50, cost 0.45 and have no grill time. After them come Shish (30 at 12) and Wrap (60 at 7), which
  each cost 2 and take 300 seconds.
- Right: NOTES.md says that a label's line ends on its own outline or at its marks, and README.md that a
  dish whose line can't be told from its neighbors' is listed under the plot.
- Got: the lines of Can 5 and Can 6 end exactly on another dish's mark, 16 pixels from their own. Can 13's
  stops in blank space, 27 pixels from its own. Can 11 is a Dog, but its label and its whole line are
  among the Workhorses, ending at 9.4 a day. Seven cans are enough for a line to end on another's mark.
  On a menu of 71 dishes with varied sales, six Dogs' lines ended among the Workhorses.

**3. A space beside a quoted cell makes a good file a mistake.**
- Input: in example/menu.csv, change the Wings row to `Wings, 6.00, 660, "Grill, hot"`.
- Right: a chart, as `Wings, 6.00, 660, Grill` gives. NOTES.md says that spaces around a cell are ignored,
  and README.md that a cell in quotes may hold commas.
- Got: exit 1, `menu.csv, line 9: an unquoted cell contains a quote`, though the cell is in quotes.
  `"Wings" ,6.00,660,Grill` is refused too, with `there's text after a cell's closing quote`.

### For the owner to decide
These follow README.md and NOTES.md, but could mislead. The figures are from example/ unless others are given.
- **Should a one-day special count as much as an everyday dish in the averages?** Add a wrap like the
  Chicken wrap at 5.00, on for one day, that sells 150. Four other dishes change quarter, and Lamb shish is
  no longer a Star. On a menu of two, a Shish that sold 900 in 30 days is unpopular beside a special that
  sold 100 in one.
- **Should the line move with `--rise`?** `--rise 60` gives five arrows. Once those prices are typed in,
  four of the five dishes are in the quarter where they began, and Chicken wrap, with no arrow, is a Star.
- **Should a day that's nearly all doubled get a warning?** Paste 2026-11-07 twice, and add a late
  `2026-11-07,Ayran,1`. The warning goes, and Halloumi wrap is a Workhorse instead of a Dog. A week entered
  three times gets none either. Rule 9 says "always".
- **Should a date far from the rest get a warning?** Type 2025 for 2026 in the first sale of Wings. That adds
  an open day, so every everyday dish sells a seventh less, and Halloumi wrap is again a Workhorse. Only the
  printed period says why.
- **Should a dish that costs far more than its price get a warning?** A pack of chicken thigh typed as
  `5.000 g`, for 5 kg, is read as 5 g. Nine dishes change quarter, and Ayran becomes a Star.
- **Should marks have their quarter's color?** They're always black. If Cola makes 1.05, Lemonade 1.04, and
  the line is at 1.05, both seem to be on it, and the chart doesn't show that only Cola is a Star. A crowd of
  marks can also strike through the figure in "popular from".
- **Is `--rise` right to start from the exact cost?** This is the open question in NOTES.md. With `--rise 8`,
  Lamb shish goes from 4.07 to 4.39, where a sum on the printed cost gives 4.40. It agrees with SPEC.md's
  single rounding, so I'd keep it.

## 2027-01-09, a second look
I found one more bug, in how the table is shown. The three above are still open, as no code has changed.

**Tried:** currencies other than £, each with its own coin; ties among arrows and at the popular line; the
gaps that README.md names for recipes, sections and marks; and amounts such as `1 1/2` and `1½`, which are
refused. The example's table stayed the same through 200 shuffles of its rows and columns. In 400 random
charts, in seven currencies, Chromium measured no text that overlapped other text or left the page. 1,500
shops with invisible, control and markup characters in their names gave no panic and no broken SVG. A save
that fails partway keeps the old chart, and two runs that save to one file leave one whole chart. 2,000 dishes
with staggered start dates over ten years, and 200 nested sauces at 16-digit prices, take under 8 s.

### Bug
**4. With a currency symbol in Arabic script, the table's figures appear under the wrong headings.**
- Input: `tmp/main example --currency ر.س --table -o table.txt`, and open table.txt in Chromium. The symbol
  is the Saudi riyal's.
- Right: each figure under its own heading, as with `--currency £`. README.md puts no limit on the symbol.
  Chicken shish has a price of 9.50, a cost of 2.37 and a profit of 7.13 a plate, which is 1.02 a grill minute.
- Got: exit 0, with each row's figures running backward under headings that don't. Chicken shish shows a
  price of 1.02, a cost of 231.0, a profit of 235.29 a plate, and 9.50 a grill minute. With `--new-prices`,
  "New profit" shows the menu price, so Sea bass seems to rise to 14.50 where it falls to 4.63.
- The file has the right figures in the right order, so this shows only in a viewer that lays out
  right-to-left text. I tried only Chromium. The chart is right with the same symbol.

### For the owner to decide
None of these is plainly against README.md or NOTES.md, but each could mislead. The figures are from example/
unless others are given.
- **Should a recipe that's entered again with new amounts get a warning?** Add `Lamb skewer,,Lamb leg,130 g`
  and `Lamb skewer,,Marinade,25 g`, and forget to delete the old two lines. They add up, so Lamb shish costs
  7.69 instead of 4.37, and goes from Star to Workhorse. Nothing is said, though rule 9 says "always".
- **Should a doubled space inside a name count?** Type two spaces before `drinks` in the sections of Ayran
  and Hummus & bread. The chart gets two panels that are both headed "Sides and drinks", with no warning, and
  Grilled aubergine goes from Puzzle to Star. The same slip in the first line of Lamb shish's recipe cuts its
  cost to 0.75. That gets a note, but on the chart it names "Lamb shish" as unused, which looks rightly spelled.
- **Should a dish with no row at all in sales.csv get a note?** Delete the rows of Chicken wrap, as if the
  export had missed it. The best seller is then a Dog at 0.00 a day, and Halloumi wrap becomes a Workhorse.
- **Should arrows at the same height be kept apart?** Lamb shish and Chicken wrap each sell 20 a day, and new
  prices take one from 8.00 to 4.00 a plate and the other from 5.00 to 6.50. They're drawn as one line with two
  heads, and both seem to be Chicken wrap's. Only the notes tell them apart. Of 1,500 random menus at
  `--rise 40`, 33 had two arrows within 2 pixels of one height.
- **Should figures have more places where rounding hides the answer?** In 30 days, a Shish sells 1,003 and a
  Wrap 540. The table says "Popular from 18.00 a day", and calls the Wrap a Dog at 18.00, since the line is
  really at 18.002. And with `--coin 1`, profits of 1.14 and 1.43 a grill minute both read 1, and 0.36 reads 0.
- **Must a price after tax be a whole number of coins?** README.md asks for what you keep after tax. For 9.50
  with 20% tax that's 7.92, which `--coin 0.05` refuses, so the owner has to round it to 7.90.
