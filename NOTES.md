# Notes

## Open questions
None.

## Rules that must always hold
1. A size in a cell fits everyone in that cell, in metric and in customary units.
2. Everyone within a sheet's edges is in exactly one of its rows and one of its columns.
3. Staff are never sent for gear that the shop doesn't own, and a fallback is never the first choice
   again, however the apostrophes, quotes and dashes in its name are typed.
4. A cell is empty, or has no fallback, only if no size, or no second size, fits all of it.
5. Everyone whom the stock fits is either offered a size on their own sheet or listed for the manager.
6. The list of people nothing fits has all of them, and nobody else, apart from rounding marked ≈.
7. A rack tag never promises a wider range than the maker does, with `--close-gaps` or without.
8. Without `--close-gaps`, no range is widened. With it, a range is widened only across a gap between
   whole numbers in its own model, and "fits" in rules 1 to 6 goes by the closed ranges.
9. Everyone belongs to exactly one of a chart's sheets, by their printed titles, and no other sheet
   has a row for them.
10. Every piece of gear in an accepted file is counted exactly once.
11. Adding up rows changes neither the pages nor the summary of a file with each size on one row.

## Other rules
- The first choice is the size that the shop owns most of. Ties go to the size whose range is best
  centered on the cell, and then to the earlier row of the file. The fallback is chosen the same way.
- How far off center a size is goes by the numbers in the cell's headings, as a share of each of its
  ranges, and the two shares are added. An exact tie always goes to the earlier row. Otherwise each
  share is rounded to whole thousandths, so sizes that are very nearly tied may come in either order.
- Every pair of measurements counts the same, so the percentages are of measurements and not of
  customers.
- For `--close-gaps`, a model is the rows with the same gear, maker and model, including sizes with 0
  owned. Each name is matched by itself, so Kelp Co's Otter isn't Kelp's Co Otter.
- In each of a model's two measurements, there's a gap where one size ends at a whole cm, in, kg or
  lb, another begins at the next, and none takes in anything between. The sizes at a gap meet halfway
  in inches, and at the higher number otherwise. The option changes the edition code.
- Without the option, a line before "Saved in" names each kind of gear where it would widen a size in
  stock. A gap in cm, kg or lb widens only the sizes below it, so there's no line if none is owned.
- A chart's line ends with how many sizes in stock it leaves off, if there's a chart and it leaves any.
  A count of 1,000 or more has commas.
- Each rack tag carries the edition code.
- Lines fall on whole centimeters, kilograms and pounds, and on half inches. So where two sizes meet
  between two of those, as 5'11" does in centimeters, neither fits the thin band there.
- Someone exactly on a line is in the band that begins there. The last band includes both its ends,
  unless it's a row that reaches the next sheet's first. Then it says "under".
- The two systems' charts are chosen separately, so they may offer one person different sizes.
- Lines are chosen for the best score. A filled cell scores its area. Each of its two sizes adds up
  to half as much again, in proportion to how many are owned beside that gear's best-stocked size.
  For a row or a column, `--min-gain` is a percentage of its own sheet's best score.
- A chart takes at most `--sheets` sheets, which divide up the rows' measurement. A sheet begins
  where its first row does, and never begins or ends with a row that only says Ask.
- Splits fall on the ends of ranges, as lines do. They're chosen for the best sum of the sheets'
  scores. Ties go to fewer sheets, and then to fewer rows and columns.
- A further sheet has to raise that sum by more than `--min-gain`, as a percentage of the sum without
  it. Where one doesn't, two are used if together they raise it by that much twice over.
- Any sheets that are still to spare go to sizes that are left off, and whose exact ranges are clear
  of every sheet's rows or only touch them. The sheet that scores most comes first. It has to name
  such a size, and may show others too. If it passes over one with a row that says Ask, and two more
  sheets are to spare, it's cut in two around a sheet for that size.
- A size within a row of Ask, in the middle of a sheet that was chosen for its score, gets no sheet
  of its own, and stays on the manager's list.
- A `--sheets` above 1 changes the edition code, even if every chart takes one sheet.
- The same stock and options always give the same pages.
- A measurement whose name contains "height" is printed in feet and inches, and other lengths in inches.
- Lists round outward to a tenth of a unit, and tags round inward. A tag says Ask for a range that's
  too narrow for that. Percentages round down, so 100% means that nobody is lost.
- A lost person is listed once, under the first size in the file that fits them.
- A range needs two different ends and a unit, with a decimal point and up to three decimals. For
  "up to 80 kg", enter 0-80 kg. Shoe sizes don't convert exactly, so enter a boot's length.
- A point between feet and inches, as in 6'.5" or 6ft.5in, is refused, since it has two readings.
- 5.0 ft is whole, so it's accepted. Feet that aren't whole are refused even if inches follow.
- Headings are matched as names are, so Waist-hip and Waist–hip are refused as two of one column.
- Rows with the same gear, maker, model and size are one size, with its first row's spelling and place
  in the file's order. Their total is what the shop owns, on every page and in every choice.
- A size's rows have to give exactly the same amounts, in any units, before any gap is closed. So
  1.7-1.8 m agrees with 170-180 cm, and 67-71 in doesn't.
- Kelp Co's Otter M and Kelp's Co Otter M aren't added up. The later is refused, since the two would
  read the same on a chart.
- A total over 2^56, which is also one row's limit, is a mistake in the row that takes it over. A row
  with a mistake adds nothing to the total that later rows are judged by.
- Each size that was added up gets a line with its rows and its total, even if that's 0. These follow
  the charts' lines in the rack tags' order, before any hint about `--close-gaps`. Their numbers have
  commas from 1,000, though counts on the pages don't.
- Characters that don't show, such as zero-width spaces and joiners, are dropped from every cell.
- The stock file is UTF-8, and may be separated by commas, semicolons or tabs.
- A quoted cell that runs on into the next row is refused, since it comes from two stray quotes.
- A heading that only looks like a range, such as 170-180 or 2026-27, is refused if another is like
  it or is a whole number, since together they're most likely a row.
- A run replaces the five pages, and touches nothing else in the folder. It refuses to replace the
  stock file.
