import ./samples { item, wetsuits }
import ./scale { System }
import ./planner
import ./stock { Gear }

// A slow and obvious score, which looks at every size for every cell.
fn plain_score(fits: [Fit], along: [Size], across: [Size], band_cost: Int) -> Int {
  var score = -band_cost * (along.size + across.size - 2)
  for r in 1..along.size {
    for c in 1..across.size {
      area = (along[r] - along[r - 1]) * (across[c] - across[c - 1])
      depths = fits
        .filter(fit => fit.along.low <= along[r - 1] and along[r] <= fit.along.high)
        .filter(fit => fit.across.low <= across[c - 1] and across[c] <= fit.across.high)
        .map(fit => Int(fit.depth))
      if depths.size > 0 { score += area * (200 + depths.sorted().last_items(2).sum()) }
    }
  }

  score
}

// Every way to put lines on 0 to 6, whether or not a range ends there.
fn all_lines(limit: Int) -> List<List<Size>> {
  var all: List<List<Size>> = [[]]
  for line in 0..=6 { all += all.map(lines => lines + [Size(line)]) }
  all.filter(lines => 2 <= lines.size <= limit + 1)
}

fn random_steps(edit rng: random.Rng) -> Steps {
  low = rng.below(6)
  Steps { low, high: rng.between(low + 1, 6) }
}

test "on small stocks, the search does as well as trying every layout" {
  var rng = random.new(each(0..60))
  var fits = List<Fit>()
  for _ in 0..rng.between(1, 7) {
    depth = rng.between(1, 100)
    fits.push(Fit { along: random_steps(edit rng), across: random_steps(edit rng), depth })
  }

  budget = Budget { along: rng.between(1, 4), across: rng.between(1, 4), band_cost: each(0, 300) }
  var best = (Int.min_value(), 0)
  for along in all_lines(budget.along) {
    for across in all_lines(budget.across) {
      next = (plain_score(fits, along, across, budget.band_cost), -along.size - across.size)
      if next > best { best = next }
    }
  }

  found = search(fits, budget)
  expect found.along.size <= budget.along + 1 and found.across.size <= budget.across + 1
  expect (
    plain_score(fits, found.along, found.across, budget.band_cost),
    -found.along.size - found.across.size,
  ) == best
  expect score(fits, Grid { rows: found.along, columns: found.across })
    == plain_score(fits, found.along, found.across, 0)
}

fn headings(
  gear: Gear,
  system: System,
  rows: BandCount,
  columns: BandCount,
  min_gain: MinGain = 0,
) -> List<Text> {
  planned = planner.plan(gear, system, Limits { rows, columns, min_gain }, 1) else return []
  planned.sheets.flat_map(sheet => sheet.rows.headings() + sheet.columns.headings())
}

test "a chart has no more lines than it needs" {
  gear = wetsuits([item("M", 1, "170-178 cm", "68-77 kg")])
  expect headings(gear, :metric, Int.max_value(), 9) == ["170 to 178 cm", "68 to 77 kg"]
}

test "each system gets round lines of its own, inside the maker's range" {
  gear = wetsuits([item("M", 1, "170-178 cm", "150-170 lb")])
  expect headings(gear, :metric, 8, 6) == ["170 to 178 cm", "69 to 77 kg"]
  expect headings(gear, :customary, 8, 6) == [`5'7" to 5'10"`, "150 to 170 lb"]
}

test "a gap between sizes gets a row of its own" {
  gear = wetsuits([item("S", 1, "160-169 cm", "50-80 kg"), item("M", 1, "170-180 cm", "50-80 kg")])
  expect headings(gear, :metric, 8, 6)
    == ["160 to under 169 cm", "169 to under 170 cm", "170 to 180 cm", "50 to 80 kg"]
  expect headings(gear, :metric, 2, 6) == ["170 to 180 cm", "50 to 80 kg"]
}

test "there's no chart without a size in stock that spans a whole step" {
  expect headings(wetsuits([item("M", 0, "170-178 cm", "68-77 kg")]), :metric, 8, 6) == []
  expect headings(wetsuits([item("M", 1, "170.5-171.5 cm", "68-77 kg")]), :metric, 8, 6) == []
}

test "a well-stocked size isn't passed over for a scarce one that fits a few more people" {
  gear =
    wetsuits([item("M", 10, "170-180 cm", "65-78 kg"), item("Wide", 1, "169-180 cm", "65-79 kg")])
  expect headings(gear, :metric, 1, 1) == ["170 to 180 cm", "65 to 78 kg"]
}

test "a row that adds less than the minimum gain is dropped" {
  // The second row adds 1 cm to 49, which is 2% of the best score.
  gear = wetsuits([item("M", 1, "130-179 cm", "50-80 kg"), item("L", 1, "179-180 cm", "50-80 kg")])
  expect headings(gear, :metric, 8, 6, 1.99)
    == ["130 to under 179 cm", "179 to 180 cm", "50 to 80 kg"]
  expect headings(gear, :metric, 8, 6, each(2, 100)) == ["130 to 179 cm", "50 to 80 kg"]
}
