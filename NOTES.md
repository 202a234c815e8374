# Notes

## Open questions
None.

## Rules that must always hold
1. A size in a box fits everyone in that box, in metric and in customary units.
2. Going by what's printed, everyone belongs to exactly one of a chart's sheets, and no other sheet
   has a row for them. If they're within its edges, they're in exactly one row and one column.
3. Staff are never sent for gear that the shop doesn't own, and a fallback is never the first choice
   again, however the apostrophes, quotes and dashes in its name are typed.
4. A box is empty, or has no fallback, only if no size, or no second size, fits all of it.
5. Everyone whom the stock fits is either offered a size on their own sheet or listed for the manager.
6. The list of people nothing fits has all of them, and nobody else, apart from rounding marked ≈.
7. Only `--close-gaps` widens a range, and only across a gap between whole numbers in its own model.
   "Fits" above then goes by the closed ranges, but a rack tag never promises more than the maker does.
8. Every piece of gear in an accepted file is counted exactly once.

## Other rules
These are the ones that neither SPEC.md nor README.md gives.

### The stock file
- It's UTF-8, and may be separated by commas, semicolons or tabs.
- Characters that don't show, such as zero-width spaces and joiners, are dropped from every cell.
- A quoted cell that runs on into the next row is refused, since it comes from two stray quotes.
- Headings are matched as names are, so Waist-hip and Waist–hip are refused as two of one column.
- A heading that only looks like a range, such as 170-180 or 2026-27, is refused if another is like
  it or is a whole number, since together they're most likely a row.
- A range needs two different ends and a unit, with a decimal point and up to three decimals. For
  "up to 80 kg", enter 0-80 kg. Shoe sizes don't convert exactly, so enter a boot's length.
- A point between feet and inches, as in 6'.5" or 6ft.5in, is refused, since it has two readings.
- 5.0 ft is whole, so it's accepted. Feet that aren't whole are refused even if inches follow.
- A maker, a model and a size are each matched by themselves, so Kelp Co's Otter and Kelp's Co Otter
  are two models, both for adding up rows and for closing gaps. But they read the same on a chart. So
  they share a color, and if both have a size M, the later row is refused.
- A size's rows are compared and added up before any gap is closed.
- A total over 2^56, which is also one row's limit, is a mistake in the row that takes it over. A row
  with a mistake adds nothing to the total that later rows are judged by.

### Lines and splits
- Lines fall on whole centimeters, kilograms and pounds, and on half inches. So where two sizes meet
  between two of those, as 5'11" does in centimeters, neither fits the thin band there.
- Someone exactly on a line is in the band that begins there. The last column includes both its ends.
- The two systems' charts are chosen separately, so they may offer one person different sizes.
- Lines and splits fall on the ends of ranges, and are chosen for the best sum of the sheets' scores.
  A filled box scores its area. Each of its two sizes adds up to half as much again, in proportion to
  how many are owned beside that gear's best-stocked size. Ties go to fewer sheets, and then to fewer
  rows and columns.
- For a row or a column, `--min-gain` is a percentage of its own sheet's best score. For a further
  sheet, it's a percentage of the sum without it. Where one more sheet doesn't gain that much, two are
  used if together they gain it twice over.
- Among the sheets for sizes that would be left off, the one that scores most comes first. A size
  qualifies if its exact range at most touches the other sheets' rows. The sheet has to name such a
  size, and may show others too. If it passes over one with a row that says Ask, and two more sheets
  are to spare, it's cut in two around a sheet for that size.
- A size within a row of Ask, in the middle of a sheet that was chosen for its score, gets no sheet
  of its own, and stays on the manager's list.

### Equally well stocked sizes
- How far off center a size is goes by the numbers in the box's headings, as a share of each of its
  ranges, and the two shares are added. Unless two sizes are exactly tied, each share is rounded down
  to whole thousandths, so sizes that are very nearly tied may come in either order.

### The pages and the summary
- The same stock file and options always give the same pages. A `--sheets` above 1 changes the edition
  code, even if every chart takes one sheet.
- A measurement whose name contains "height" is printed in feet and inches, and other lengths in inches.
- A run replaces the five pages, and touches nothing else in the folder.
- The summary has the charts' lines, then the sizes that were added up, then any hints about
  `--close-gaps`, and last "Saved in". The added-up sizes are in the rack tags' order, and one gets its
  line even if its total is 0.
- A chart's line counts the sizes that it leaves off only if there is a chart.
- Counts of sizes, rows and gear have commas from 1,000 in the summary, but not on the pages.
