# Notes

## Open questions
- **What about people between two of a maker's whole numbers?** A table with S at 160-169 cm and M
  at 170-179 cm says nothing about 169.5 cm. Ranges are taken as written, so neither size fits that
  person, and the gap is on the list of people nothing fits. A manager who trusts the sizes to meet
  can enter 160-170. It's costly for the many tables that are written this way. Each gap takes a row
  or a column that only says Ask, so five such sizes don't fit on the default chart. And someone at a
  size's top number (169 cm) falls in that row, which the percentage doesn't show: with 63-65, 66-68
  and 69-71 in, a chart that "covers 99%" sends a quarter of whole-number customers to Ask. The
  alternative is to take all measurements as rounded to whole units, so that 169 and 170 meet.
- **Which size is the first choice?** The spec doesn't say. It's the one that the shop owns most of,
  since that's the likeliest to be on the rack. Ties go to the size whose range is best centered
  on the cell, and then to the earlier row of the file.
- **How small is small, and whose coverage matters most?** The spec gives no numbers, so the limits are
  options. There's no data on customers, so every pair of measurements counts the same, and the
  percentages are of measurements and not of customers.
- **Should every size in stock be on the chart when there's room?** A size is left off, and listed,
  if its rows and columns add too little. So ten child's suits (110-120 cm, 18-24 kg) vanish beside
  one wide adult size, on a chart of one box that "covers 98%". The example's metric chart for packs
  leaves off Ridge 50 L. `--min-gain 0` brings both back. The alternative is to reward each size
  that's named, at the cost of bigger charts.
- **Should each rack tag carry the edition code?** It's printed once, after a kind of gear's tags, so
  a tag that's been cut out can't be told from an old one.

## Rules that must always hold
1. A size in a cell fits everyone in that cell, in metric and in customary units.
2. Everyone within a chart's range is in exactly one row and one column.
3. Staff are never sent for gear that the shop doesn't own, and a fallback is never the first choice
   again.
4. A cell is empty, or has no fallback, only if no size, or no second size, fits all of it.
5. Everyone whom the stock fits is either offered a size by the chart or listed for the manager.
6. The list of people nothing fits has all of them, and nobody else, apart from rounding marked ≈.
7. A rack tag never promises a wider range than the maker does.

## Other rules
- Lines fall on whole centimeters, kilograms and pounds, and on half inches. So where two sizes meet
  between two of those, as 5'11" does in centimeters, neither fits the thin band there.
- Someone exactly on a line is in the band that begins there. The last band includes both its ends.
- The two systems' charts are chosen separately, so they may offer one person different sizes.
- Lines are chosen for the best score. A filled cell scores its area. Each of its two sizes adds up
  to half as much again, in proportion to how many are owned beside that gear's best-stocked size.
  `--min-gain` is a percentage of that score.
- The same stock and options always give the same pages.
- A measurement whose name contains "height" is printed in feet and inches, and other lengths in inches.
- Lists round outward to a tenth of a unit, and tags round inward. A tag says Ask for a range that's
  too narrow for that. Percentages round down, so 100% means that nobody is lost.
- A lost person is listed once, under the first size in the file that fits them.
- A range needs two different ends and a unit, with a decimal point and up to three decimals. For
  "up to 80 kg", enter 0-80 kg. Shoe sizes don't convert exactly, so enter a boot's length.
- A point between feet and inches, as in 6'.5" or 6ft.5in, is refused, since it has two readings.
- A length over 10 m or a weight over 1,000 kg is refused as a slip.
- Names of gear, columns and sizes are matched ignoring case and extra spaces. A size that's entered
  twice for one kind of gear is refused.
- Characters that don't show, such as zero-width spaces and joiners, are dropped from every cell.
- The stock file is UTF-8, and may be separated by commas, semicolons or tabs.
- A quoted cell that runs on into the next row is refused, since it comes from two stray quotes.
- A run replaces the five pages, and touches nothing else in the folder. It refuses to replace the
  stock file.
