# Rental Fitting Charts

Condenses many makers' sizing ranges into one small wall chart for each kind of rental gear. Each box
on a chart shows a first choice and a fallback from the shop's own stock.

## Running it

    stet build -o tmp/fitting-charts
    tmp/fitting-charts example/stock.csv tmp/charts

That saves five pages in tmp/charts. Open them in a browser to print them.

| Page | What's on it |
|-|-|
| charts-metric.html | A wall chart for each kind of gear, in centimeters and kilograms |
| charts-customary.html | The same in feet, inches and pounds, with lines of its own |
| rack-tags.html | A tag for each size in stock, with its ranges in both systems |
| nothing-fits.html | The people whom no size in stock fits |
| lost-coverage.html | What each chart leaves out: people (with a size that fits them), fallbacks and sizes |

A chart is one sheet of at most 8 rows and 7 columns, and drops any that improves it by 2% or
less. That can leave a size off, such as a child's beside wide adult ones. The line that the run
prints for that chart then ends with a count, as in "leaving off 2 sizes", and lost-coverage.html
names them. To trade a bigger chart for less lost coverage:

    tmp/fitting-charts example/stock.csv tmp/charts --rows 12 --columns 9 --min-gain 0

Or spread it over several sheets, as below.

Each sheet of a chart, list and set of tags from a run ends with the same edition code, so an
out-of-date one is easy to spot. If one runs over several pieces of paper, the code is only on the
last. Each rack tag has the code too, in small type.

It exits with 1 for mistakes in the stock file, which it lists by line, and with 2 for a wrong
command line or a file that it can't read. Neither changes any page. It exits with 3 if a page
couldn't be saved. Some pages may then be old ones, so run it again. If only the summary couldn't be
printed, it exits with 101 (or 141 for a closed pipe), and the pages are saved.

## Several sheets

One grid can't hold a large stock, since children and tall adults have to share its columns.
`--sheets N` lets each chart take up to N sheets. The default is 1.

    tmp/fitting-charts example/stock.csv tmp/charts --sheets 3

The sheets divide up the rows' measurement, smallest first, and each has rows and columns of its
own. Each starts a new piece of paper, with a title such as "Sheet 2 of 3: Height 166 to under
183 cm". Someone exactly on a split belongs to the later sheet. A size may be on several sheets.

`--rows`, `--columns` and `--min-gain` apply to each sheet by itself. A further sheet is only used if
it improves the whole chart by more than `--min-gain`, or if it shows a size that would be left off
and whose range is clear of the other sheets' rows. Each kind of gear is split separately in each
system, and its percentage and lost coverage go by all of its sheets together.

## The stock file

Save a spreadsheet as CSV, with a row for each size, or for each purchase of it:

    gear,maker,model,size,owned,Height,Weight,Torso,Hips
    Wetsuits,Tidewell,Breaker,M,10,170-180 cm,65-78 kg,,
    Wetsuits,Kelp Co,Otter,M,5,5'6"-6'0",140-180 lb,,
    Packs,Fellgate,Ridge 50,M,9,,,17-20 in,29-40 in

Every column after the five fixed ones is a measurement, named as you like. Each kind of gear fills
in two of them: the left one becomes its chart's rows, and the right one its columns. Copy each
range as the maker gives it, in mm, cm, m, in, ft, kg or lb. Both ends count as fitting. Feet have
to be whole, since 5.10 ft could be a decimal or 5'10". Write 5'10", 5'6.5" or 5-6 ft.

Leave units out of the headings, which are printed on both systems' charts. A heading is refused if
its last word is mm, cm, m, in, inches, ft, kg, kgs, lb or lbs, ignoring case. A word is a run of
letters, so Height(cm) is refused, and Weight in boots isn't. A range among the headings is refused
too, since it means that a row has been joined to them.

A weight under a heading that's just Height, or a length under one that's just Weight, is a mistake
in its own row. Under any other heading, a row is only compared with the earlier ones of its gear.

A size may be on several rows, anywhere in the file. Rows with the same gear, maker, model and size,
matched as below, are one size, and their counts are added up. It keeps its first row's spelling and
place, and gets one rack tag. So that a row pasted twice gets noticed, the run prints a line for each
such size:

    Wetsuits: Tidewell Breaker M is on 2 rows, 10 owned in all

A size's rows have to give exactly the same ranges, though 1.7-1.8 m will do for 170-180 cm. A row
that doesn't is a mistake. If the maker has changed the fit, give that purchase a model name of its
own, such as Breaker 2027.

Names are matched ignoring case and extra spaces, here and for `--close-gaps`. The marks within each
of these groups count as the same, so O’Neill is O'Neill:

- apostrophes: ' ‘ ’
- quotes: " “ ”
- hyphens and dashes: - and U+2010 to U+2014

Other look-alikes, such as IŞIK and Işık, stay apart.

## Sizes that meet at whole numbers

Ranges are taken as written, so 16-17 in and 18-19 in leave a gap, where a chart can only say Ask.
If you know that such sizes meet, add `--close-gaps`. A run without it names each kind of gear where
it would widen a size in stock.

It looks at each model alone, including its sizes with 0 owned, and at each of its two measurements
alone. There's a gap where one size ends at a whole number of centimeters, inches, kilograms or
pounds, another begins at the next, and no size of the model takes in anything between. It goes by
the amounts, so 5'5" is 65 in, and 1.69 m is 169 cm.

| Unit | The sizes meet | As written | Taken as |
|-|-|-|-|
| in | halfway | 16-17 and 18-19 | 16-17.5 and 17.5-19 |
| cm, kg or lb | at the higher number | 160-169 and 170-179 | 160-170 and 170-179 |

A wider gap, or one between two models, stays open.

The charts, the lists and the percentages are then just as if you had typed the closed ranges. Rack
tags still show the maker's own. The option changes the edition code.

## Limits

- A very wide range, such as 70-800 kg, is taken as written, and can take over a chart. Only a length
  over 10 m or a weight over 1,000 kg is refused.
- A ditto mark is read as a name, so write each name out.
- A further sheet may, rarely, take a size off another. If no sheet names it, it's listed as
  left off.
- A size's rows with different ranges are refused, even with 0 owned.

## What's proved, and what's tested

The rules below are proved for every stock and every person. Two jobs around them are only tested:
reading the file's rows and ranges, and putting the results in their places on the pages. So the
proofs take it on trust that each size's ranges were read correctly.

Units and words:

- A maker's numbers are converted exactly, by the units' definitions. A unit is the same size when
  it's printed as when it's read, and a chart is in its own system's units.
- A number that's read as feet is refused unless it's whole.
- In an accepted file, a measurement that's just called Height is a length, and one that's just
  called Weight is a weight.
- A heading, such as "170 to under 175 cm", describes exactly the people in its row or column.
  src/wording.stet says how the words are read.
- A range on a list is exact too, except that an end marked ≈ is rounded outward by less than a tenth
  of a unit.
- A rack tag's range is never wider than the maker's, and gives up less than a tenth of a unit at
  each end. A range that's narrower than a tenth may say Ask instead.

Adding up rows:

- Every piece of gear in an accepted file is counted exactly once. What the shop owns of a size is
  the sum of the rows with its gear, maker, model and size, as names are matched. That no row was
  taken for part of the headings is only tested.
- No row is skipped, and no two sizes of one kind of gear have names that match. Names that differ
  only in how their apostrophes, quotes and dashes were typed always match. That case is ignored, and
  that other names stay apart, is only tested.
- Adding a row to a size leaves the size's spelling and ranges alone, and is refused if the row's
  ranges give different amounts. Refusing a row that has the same amounts in another column, such as
  Chest for Height, is only tested.

Closing gaps:

- With `--close-gaps`, each end of a range that's at a gap in its own model moves to where the sizes
  meet, by the rule above. No other end moves, and nothing else about a size changes.
- A closed range loses nobody, gains at most half an inch or a kilogram at each end, and never goes
  past the model's lowest or highest end.
- With the option, the charts and the lists use the closed ranges, so "fits" below goes by those.
  Without it they use the maker's own. Rack tags always use the maker's own.

Charts:

- A size in a box fits everyone whom the box's two headings describe, and the shop owns at least one.
- A box says Ask only if no size in stock fits all of it. The fallback is another size, and is missing
  only if no other fits all of the box. The two are the most owned of those that fit.
- Going by the headings, everyone between a sheet's edges is in exactly one row and one column.
- Going by the titles, everyone belongs to exactly one of a chart's sheets, and no other sheet has a
  row for them. Each title after the first begins where its sheet's first row does.
- A sheet's last row includes its upper end, unless the next sheet begins there.
- A chart keeps to its limit on sheets, and each sheet to its limits on rows and columns.
- There's a chart whenever a size in stock takes in a whole step of both measurements. A step is a
  centimeter, half an inch, a kilogram or a pound. That any of its boxes is filled is only tested.

The manager's lists:

- The lost people are exactly those whom the stock fits and the chart offers nothing. Each is listed
  once, under the first size in stock that fits them.
- Everyone whom the stock fits is either offered a size on their own sheet or listed as lost, and
  never both.
- For a box with a first choice but no fallback, the list has exactly the other sizes in stock that
  fit part of it.
- The sizes listed as left off a chart are exactly those in stock that no box names.
- A chart's percentage is the area of its filled boxes, out of that and the lost area, rounded down.
  So it counts measurements, and not customers. It's 100 exactly when nobody is lost.
- The people nothing fits are exactly those whom no size in stock fits, each listed once.

Saving:

- A run that exits with 1 or 2 saves no page, and one that fails to save a page exits with 3.

Checked on every run, and not proved: the lines chosen between rows and columns are in rising order,
and the chosen sheets don't overlap. If not, the run stops before it saves any page.

Only tested:

- Splitting the stock file into rows, names, numbers and units. That includes finding its separator,
  refusing stray quotes, a row that's joined to the headings and a unit in a heading, dropping extra
  spaces and characters that don't show, and which spellings mean which unit.
- That each size gets its own row's ranges, under the right measurements, and that all the rows of a
  kind of gear have to fill in the same two.
- That a file with a size on several rows is accepted, that the size keeps its first row's place, and
  which line a mistake is reported by. test/purchases.py shares stocks out over several rows, and
  compares their pages with those of a file that has the totals typed in.
- Passing `--rows`, `--columns` and `--sheets` on to the charts, and handing all five pages over to
  be saved.
- The edition code, and the lines that a run prints. The sizes that are left off, each size's total,
  and whether `--close-gaps` would widen one in stock, are proved, but putting them on those lines
  isn't.
- Putting the words, names and lists in their places on the pages. That includes leaving out no gear
  or tag, and that each list of lost coverage is for the chart that's printed. test/printed_pages.py
  reads back every chart, tag, list and percentage, and checks them against the stock file in exact
  numbers. Its stocks have up to three kinds of gear and 30 sizes of each, in every unit. For
  `--close-gaps`, test/closed_gaps.py also compares the pages with those of a file that has the closed ranges typed in.
- Where the lines go, and `--min-gain`. The search may miss the best layout, which can only lose
  coverage or add clutter. It matches trying every layout on small stocks, and test/real_shops.py
  checks that it finds the best for 30 shops with five makers and 25 sizes each. slow/best_scores.py
  works out those best scores exactly, in a minute or so.
- Where the splits go, how many sheets are used, and that none begins or ends with a row of Ask.
  test/best_splits.py compares the number of sheets and their score with trying every split and
  layout, on some 500 small stocks. Where a sheet is added for a size that was left off, it only
  checks that the size is shown and the score is higher. On rare stocks, allowing more sheets lowers
  the coverage. On stocks like a real shop's, about one chart in ten missed the best splits, by under
  1% of its score. A stock with hundreds of different range ends gets a rougher search.
  test/many_sheets.sh checks that 500 sizes take under a minute.
- The choice between sizes that are equally well stocked. test/printed_pages.py checks in every box
  that the better centered comes first, to within rounding, and that an exact tie goes to the earlier
  row of the file.
- The drawing.
- That the stock file is never replaced, and that a failing disk leaves each page old or new.

How the pages look in a browser or on paper hasn't been checked.
