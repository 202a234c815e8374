# Rental Fitting Charts

Staff at a rental counter can't memorize five makers' sizing tables. This command reads a spreadsheet
of the gear that a shop owns, and makes one small wall chart for each kind, such as wetsuits. Staff
find a customer's box by two measurements, and it names a first choice and a fallback that both fit.
The command also makes tags for the rack, and lists for the manager of the people who are left out.

## Making your first charts

List the shop's gear in a spreadsheet, and save it as CSV. This is the stock file. Each row gives one
size, how many the shop owns, and the two ranges that its maker says it fits:

    gear,maker,model,size,owned,Height,Weight,Torso,Hips
    Wetsuits,Tidewell,Breaker,M,10,170-180 cm,65-78 kg,,
    Wetsuits,Kelp Co,Otter,M,5,5'6"-6'0",140-180 lb,,
    Packs,Fellgate,Ridge 50,M,9,,,17-20 in,29-40 in

example/stock.csv is a fuller one. From the top of this project, build the program, and then give it
that file and a folder for the pages:

    stet build -o tmp/fitting-charts
    tmp/fitting-charts example/stock.csv tmp/charts

The run prints a line for each chart:

    Wetsuits, metric: 8 rows by 7 columns, covering 90% of what the stock fits
    Packs, metric: 5 rows by 5 columns, covering 96% of what the stock fits, leaving off 1 size
    Snowshoes, metric: 6 rows by 6 columns, covering 89% of what the stock fits
    Wetsuits, customary: 8 rows by 7 columns, covering 84% of what the stock fits
    Packs, customary: 5 rows by 6 columns, covering 93% of what the stock fits
    Snowshoes, customary: 6 rows by 6 columns, covering 92% of what the stock fits
    Saved in tmp/charts: charts-metric.html, charts-customary.html, rack-tags.html, nothing-fits.html, lost-coverage.html

Open the five pages in a browser to print them.

| Page | What's on it |
|-|-|
| charts-metric.html | A wall chart for each kind of gear, in centimeters and kilograms |
| charts-customary.html | The same in feet, inches and pounds, with lines of its own |
| rack-tags.html | A tag for each size in stock, with its ranges in both systems |
| nothing-fits.html | The people whom no size in stock fits |
| lost-coverage.html | What each chart leaves out: people (with a size that fits them), fallbacks and sizes |

A box's first choice is the size that the shop owns most of, among those that fit everyone in the box.
If that's a tie, it's the one whose ranges are best centered on the box, and then the one that's
earlier in the file. The fallback is chosen in the same way. If no size fits all of a box, it says Ask.

A small chart can't serve everyone whom the stock fits, and its percentage says how much it does
serve. That counts every pair of measurements the same, so it isn't a share of your customers.

Each sheet of a chart, each list and each set of tags from a run ends with the same edition code, so
an out-of-date one is easy to spot. If one runs over several pieces of paper, the code is only on the
last. Each rack tag has the code too, in small type.

## Writing the stock file

### Measurements

Every file has the columns gear, maker, model, size and owned. Any other is a measurement, named as
you like. Each kind of gear fills in two of them: the left one becomes its chart's rows, and the right
one its columns.

Copy each range as the maker gives it, in mm, cm, m, in, ft, kg or lb. Both ends count as fitting.
Feet have to be whole, since 5.10 ft could be a decimal or 5'10". Write 5'10", 5'6.5" or 5-6 ft.

Leave units out of the headings, which are printed on both systems' charts. A heading is refused if
its last word is mm, cm, m, in, inches, ft, kg, kgs, lb or lbs, ignoring case. A word is a run of
letters, so Height(cm) is refused, and Weight in boots isn't. A range among the headings is refused
too, since it means that a row has been joined to them.

A weight under a heading that's just Height, or a length under one that's just Weight, is a mistake
in its own row. Under any other heading, a row is only compared with the earlier ones of its gear.

### A size on several rows

You can give each purchase a row of its own, anywhere in the file. Rows with the same gear, maker,
model and size are one size, and their counts are added up. It keeps its first row's spelling and
place, and gets one rack tag. So that a row pasted twice gets noticed, the run prints a line for each
such size:

    Wetsuits: Tidewell Breaker M is on 2 rows, 10 owned in all

A size's rows have to give exactly the same ranges, though 1.7-1.8 m will do for 170-180 cm. A row
that doesn't is a mistake. If the maker has changed the fit, give that purchase a model name of its
own, such as Breaker 2027.

### How names are matched

Names are matched ignoring case and extra spaces, for adding up rows and for `--close-gaps`. The
marks within each of these groups count as the same, so O’Neill is O'Neill:

- apostrophes: ' ‘ ’
- quotes: " “ ”
- hyphens and dashes: - and U+2010 to U+2014

Other look-alikes, such as IŞIK and Işık, stay apart.

## Options

### Bigger charts

A chart is normally one sheet of at most 8 rows and 7 columns, and drops any row or column that
improves it by 2% or less. That can leave a size off, such as a child's beside wide adult ones. The
chart's line then ends with a count, as in "leaving off 2 sizes", and lost-coverage.html names them.
To lose less coverage, allow a bigger chart, and lower that percentage with `--min-gain`:

    tmp/fitting-charts example/stock.csv tmp/charts --rows 12 --columns 9 --min-gain 0

### Several sheets

One grid can't hold a large stock, since children and tall adults have to share its columns.
`--sheets N` lets each chart take up to N sheets. The default is 1.

    tmp/fitting-charts example/stock.csv tmp/charts --sheets 3

The sheets divide up the rows' measurement, smallest first, and each has rows and columns of its
own. Each starts a new piece of paper, with a title such as "Sheet 2 of 3: Height 166 to under
183 cm". Someone exactly on a split belongs to the later sheet. A size may be on several sheets.

`--rows`, `--columns` and `--min-gain` apply to each sheet by itself. A further sheet is only used if
it improves the whole chart by more than `--min-gain`, or if it shows a size that would be left off
and whose range is clear of the other sheets' rows. Each kind of gear is split separately in each
system, and its percentage and lost coverage go by all of its sheets together.

### Sizes that meet at whole numbers

Ranges are taken as written, so 16-17 in and 18-19 in leave a gap, where a chart can only say Ask.
If you know that such sizes meet, add `--close-gaps`. A run without it names each kind of gear where
it would widen a size in stock.

It looks at each model alone, including its sizes with 0 owned, and at each of its two measurements
alone. There's a gap where one size ends at a whole number of centimeters, inches, kilograms or
pounds, another begins at the next, and no size of the model takes in anything between. It goes by
the amounts, so 5'5" is 65 in, and 1.69 m is 169 cm.

| Unit | The sizes meet | As written | Taken as |
|-|-|-|-|
| in | halfway | 16-17 and 18-19 | 16-17.5 and 17.5-19 |
| cm, kg or lb | at the higher number | 160-169 and 170-179 | 160-170 and 170-179 |

A wider gap, or one between two models, stays open.

The charts, the lists and the percentages are then just as if you had typed the closed ranges. Rack
tags still show the maker's own. The option changes the edition code.

## When a run fails

| Exit code | What happened | The pages |
|-|-|-|
| 1 | The stock file has mistakes, which the run lists by line. | None is changed. |
| 2 | The command line is wrong, the stock file can't be read, or a page would replace it. | None is changed. |
| 3 | A page couldn't be saved. | Some may be old ones, so run it again. |
| 101, or 141 for a closed pipe | The summary couldn't be printed. | If nothing else went wrong, they're saved. |

## Limits

- A very wide range, such as 70-800 kg, is taken as written, and can take over a chart. Only a length
  over 10 m or a weight over 1,000 kg is refused.
- A ditto mark is read as a name, so write each name out.
- A further sheet may, rarely, take a size off another. If no sheet names it, it's listed as
  left off.
- A size's rows with different ranges are refused, even with 0 owned.
- The search may miss the best lines, which can only lose coverage or add clutter. On stocks like a
  real shop's, about one chart in ten missed the best splits, by under 1% of its score. A stock with
  hundreds of different range ends gets a rougher search.
- On rare stocks, allowing more sheets lowers the coverage.
- How the pages look in a browser or on paper hasn't been checked.

## What's proved, and what's tested

It's proved, for every stock and every person, that a box names only sizes that the shop owns and
that fit everyone in it, and that anyone whom the stock fits is offered a size or is on the manager's
list. The jobs on either side of that are only tested: reading the file's rows and ranges, and putting
the results in their places on the pages. So the proofs take it on trust that each size's ranges were
read correctly. Whether a chart is the best one possible is only tested too.

The sections below follow a run from start to finish. `stet prove --thorough` checks the proofs, and
`stet test --thorough --scripts` runs the tests.

### Reading the stock file

**Proved.** A maker's numbers are converted exactly, by the units' definitions, and feet are refused
unless they're whole. In an accepted file, a measurement that's just called Height is a length, and
one that's just called Weight is a weight.

**Only tested.** Tests cover splitting the file into rows, names, numbers and units. That includes
finding its separator, dropping extra spaces and characters that don't show, which spellings mean
which unit, and refusing stray quotes, a unit in a heading or a row that's joined to the headings.
They also show that each size gets its own row's ranges under the right measurements, that all of a
gear's rows have to fill in the same two, and that a mistake is reported by the right line.

### Adding up rows

**Proved.** No row under the headings is skipped, and what the shop owns of a size is the sum of the
rows with its names. Adding a row leaves the size's spelling and ranges alone, and is refused if its
ranges give different amounts. No two sizes of one kind of gear have names that match, and names that
differ only in their apostrophes, quotes and dashes always match.

**Only tested.** Tests show that case is ignored and other names stay apart, that a size on several
rows is accepted and keeps its first row's place, and that a row is refused if it has the same amounts
in another column, such as Chest for Height. test/purchases.py compares the pages with those of a file
that has the totals typed in.

### Closing gaps

**Proved.** With `--close-gaps`, each end that's at a gap in its own model moves to where the sizes
meet, and nothing else changes. A closed range loses nobody, gains at most half an inch or a kilogram
at each end, and never goes past the model's lowest or highest end. The charts and the lists use the
closed ranges just when the option is given, and "fits" below then goes by those. Rack tags always
use the maker's own.

**Only tested.** test/closed_gaps.py compares the pages with those of a file that has the closed
ranges typed in.

### Choosing the lines and the sheets

**Proved.** Going by the titles, everyone belongs to exactly one of a chart's sheets, and no other
sheet has a row for them. Going by the headings, everyone between a sheet's edges is in exactly one
row and one column. Each title after the first begins where its sheet's first row does, and a sheet's
last row includes its upper end unless the next sheet begins there.

A chart keeps to its limits on sheets, rows and columns. There's a chart whenever a size in stock
takes in a whole step of both measurements, which is a centimeter, half an inch, a kilogram or a pound.

**Checked on every run.** The chosen lines have to be in rising order, and the chosen sheets mustn't
overlap. If not, the run stops before it saves any page.

**Only tested.** Tests cover where the lines and splits go, how many sheets are used, and `--min-gain`.
They also show that a chart has a filled box, that no sheet begins or ends with a row of Ask, and that
`--rows`, `--columns` and `--sheets` are passed on to the charts.

- The lines are as good as trying every layout on small stocks. test/real_shops.py checks that they're
  the best for 30 shops with five makers and 25 sizes each. slow/best_scores.py works out those best
  scores exactly, in a minute or so.
- test/best_splits.py compares the number of sheets and their score with trying every split and
  layout, on some 500 small stocks. Where a sheet is added for a size that was left off, it only
  checks that the size is shown and the score is higher.
- test/many_sheets.sh checks that 500 sizes take under a minute.

### Filling the boxes

**Proved.** A size in a box fits everyone whom the box's two headings describe, and the shop owns at
least one. A box says Ask only if no size in stock fits all of it. The fallback is another size, and
is missing only if no other fits all of the box. The two are the most owned of those that fit.

**Only tested.** Between sizes that are equally well stocked, test/printed_pages.py checks in every
box that the better centered comes first, to within rounding, and that an exact tie goes to the
earlier row of the file.

### The manager's lists

**Proved.** Everyone whom the stock fits is either offered a size on their own sheet or listed as
lost, and never both. Nobody else is listed as lost, and each lost person is listed once, under the
first size in stock that fits them. The people nothing fits are exactly those whom no size in stock
fits, each listed once.

The sizes listed as left off a chart are exactly those in stock that no box names. For a box with a
first choice but no fallback, the list has exactly the other sizes in stock that fit part of it. A
chart's percentage is the area of its filled boxes, out of that and the lost area, rounded down. It's
100 exactly when nobody is lost.

**Only tested.** Tests cover the drawing, and that each list is for the chart that's printed.

### Printing and saving

**Proved.** A chart is in its own system's units, and a unit is the same size when it's printed as
when it's read. A heading, such as "170 to under 175 cm", describes exactly the people in its row or
column, when it's read as src/wording.stet says. A range on a list is exact too, except that an end
marked ≈ is rounded outward by less than a tenth of a unit. A rack tag's range is never wider than the
maker's, and gives up less than a tenth at each end, though one that's narrower than a tenth may say
Ask instead.

A run that exits with 1 or 2 saves no page, and one that fails to save a page exits with 3.

**Only tested.** Putting the words, names and lists in their places, with no gear or tag left out, is
tested. test/printed_pages.py reads back every chart, tag, list and percentage, and checks them
against the stock file in exact numbers. Its stocks have up to three kinds of gear and 30 sizes of
each, in every unit.

The edition code and the lines that a run prints are tested too. The sizes that are left off, each
size's total, and whether `--close-gaps` would widen one in stock are proved, but putting them on
those lines isn't. Tests also show that all five pages are handed over to be saved, that the stock
file is never replaced, and that a failing disk leaves each page old or new.
