# Rental Fitting Charts

Condenses many makers' sizing ranges into one small wall chart for each kind of rental gear. Each box
on a chart shows a first choice and a fallback from the shop's own stock.

## Running it

    stet build -o tmp/fitting-charts
    tmp/fitting-charts example/stock.csv tmp/charts

That saves five pages in tmp/charts. Open them in a browser to print them.

| Page | What's on it |
|-|-|
| charts-metric.html | A wall chart for each kind of gear, in centimeters and kilograms |
| charts-customary.html | The same in feet, inches and pounds, with lines of its own |
| rack-tags.html | A tag for each size in stock, with its ranges in both systems |
| nothing-fits.html | The people whom no size in stock fits |
| lost-coverage.html | What each chart leaves out: people (with a size that fits them), fallbacks and sizes |

A chart has at most 8 rows and 7 columns, and drops any that improves it by less than 2%. To trade
a bigger chart for less lost coverage:

    tmp/fitting-charts example/stock.csv tmp/charts --rows 12 --columns 9 --min-gain 0

Every sheet of a run has the same edition code at its foot, so an out-of-date one is easy to spot.

It exits with 1 for mistakes in the stock file, which it lists by line, and with 2 for a wrong
command line or a file that it can't read. Neither changes any page. It exits with 3 if a page
couldn't be saved. Some pages may then be old ones, so run it again.

## The stock file

Save a spreadsheet as CSV, with a row for each size:

    gear,maker,model,size,owned,Height,Weight,Torso,Hips
    Wetsuits,Tidewell,Breaker,M,10,170-180 cm,65-78 kg,,
    Wetsuits,Kelp Co,Otter,M,5,5'6"-6'0",140-180 lb,,
    Packs,Fellgate,Ridge 50,M,9,,,17-20 in,29-40 in

Every column after the five fixed ones is a measurement, named as you like. Each kind of gear fills
in two of them: the left one becomes its chart's rows, and the right one its columns. Copy each
range as the maker gives it, in mm, cm, m, in, ft, kg or lb. Both ends count as fitting.

Ranges are taken as written, so 160-169 cm and 170-179 cm leave a gap. Enter 160-170 cm if you know
that the sizes meet.

## What's proved, and what's tested

Proved for every stock and every person, from the ranges as they were read:

- A size in a box fits everyone in that box, and the shop owns at least one.
- A box is empty only if no size in stock fits all of it. The fallback is another entry in the stock,
  and is missing only if no other fits all of the box. The two are the most owned of those that fit.
- A chart's rows have no gaps or overlaps, and nor do its columns.
- The lost people are exactly those whom the stock fits and the chart offers nothing, and the size
  found for each fits them. A box with no fallback is matched with every other size in stock that
  fits part of it.
- The people nothing fits are exactly those whom no size in stock fits.
- Rounding a range for a rack tag never widens it.

Only tested:

- Reading the stock file, including the conversion factors and refusing a size that's entered twice.
- Putting all of the above into words and pages. test/printed_pages.py reads the pages back, and checks
  them against the stock file in exact fractions.
- Where the lines go, and that they keep to the options. The search matches trying every layout on
  the small stocks in the tests, but may miss the best one on others. That can only cost coverage.
- The percentages, the drawing, and the list of sizes that aren't on a chart.

How the pages look in a browser or on paper hasn't been checked.
