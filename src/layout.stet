// Chooses where a chart's lines go. A poor choice here can only leave cells empty, since the chart
// module decides what's in them.
//
// Given the columns, the best rows can be found exactly, and the other way around. So the search
// takes turns at each until neither improves, and does that from many starts.
import random
import ./axis { Axis, Lines }
import ./chart { Chart }
import ./region { Span }
import ./scale { Scale, System }
import ./stock { Gear }

pub type BandCount = Int where it >= 1, "has to be at least 1"
pub data Limits { rows: BandCount, columns: BandCount }

const random_starts = 100

// A range in whole steps of a scale.
data Steps { low: Size, high: Size } where low < high

// Whom a size fits. `along` is the measurement whose lines are being chosen.
data Fit { along: Steps, across: Steps }

// The area of the cells that have a first choice, which matters most, and of those with a fallback.
data Score { covered: Int = 0, with_fallback: Int = 0 }

Score is Ordered

data Layout { along: Lines, across: Lines, score: Score }

fn Fit.turned(self) -> Fit { Fit { along: @across, across: @along } }

fn Layout.turned(self) -> Layout { Layout { along: @across, across: @along, score: @score } }

fn Layout.beats(self, other: Layout) -> Bool {
  (@score, -@along.size - @across.size) > (other.score, -other.along.size - other.across.size)
}

// Between two ends of ranges, moving a line changes the score at a steady rate. So a best layout
// has all its lines on such ends.
fn candidates(fits: [Fit]) -> List<Size> {
  var ends = Set<Size>()
  for fit in fits { ends.extend([fit.along.low, fit.along.high]) }
  ends.keys().sorted()
}

// How far along the two furthest-reaching sizes go, of those that fit all of one band across.
data Reach { across: Steps, first: Size = 0, second: Size = 0 }

fn Reach.add(edit self, fit: Fit) {
  if fit.across.low <= @across.low and @across.high <= fit.across.high {
    @second = max(@second, min(@first, fit.along.high))
    @first = max(@first, fit.along.high)
  }
}

// `reaches` has to hold just the sizes that begin at or before `low`.
fn band_score(reaches: [Reach], low: Size, high: Size) -> Score {
  var score = Score {}
  for reach in reaches {
    area = (high - low) * (reach.across.high - reach.across.low)
    if reach.first >= high { score.covered += area }
    if reach.second >= high { score.with_fallback += area }
  }

  score
}

// The best way to end a run of bands at one candidate, and the candidate where its last band
// begins.
data Run { score: Score, previous: Size }

// Returns the best lines along, for these lines across. Of equally good ones, it has the fewest.
fn best_along(fits: [Fit], across: Lines, limit: BandCount) -> Layout {
  require not fits.is_empty()

  ends = candidates(fits)
  most = min(limit, ends.size - 1)
  var reaches = List.filled_by(across.size - 1, i => Reach {
    across: Steps { low: across[i], high: across[i + 1] },
  })

  // runs[end][count] has `count` bands. A run can begin anywhere.
  var runs = List.filled(ends.size, List<Run?>.filled(most + 1, none))
  for start, low in ends {
    runs[start][0] = Run { score: Score {}, previous: start }
    for fit in fits {
      if fit.along.low == low {
        for edit reach in reaches { reach.add(fit) }
      }
    }

    for end in start + 1..ends.size {
      gain = band_score(reaches, low, ends[end])
      for count in 0..most {
        before = runs[start][count] else break
        score = Score {
          covered: before.score.covered + gain.covered,
          with_fallback: before.score.with_fallback + gain.with_fallback,
        }

        if runs[end][count + 1] is some(best) and best.score >= score { continue }
        runs[end][count + 1] = Run { score, previous: start }
      }
    }
  }

  (along, score) = best_run(runs, ends)
  Layout { along, across, score }
}

// Picks the best run that has the fewest bands, and follows it back to find its lines.
fn best_run(runs: [List<Run?>], ends: [Size]) -> (Lines, Score) {
  var finished = List<(Score, Int, Int)>()
  for end, by_count in runs {
    for count, run in by_count {
      if count > 0 and run is some(found) { finished.push((found.score, -count, end)) }
    }
  }

  (score, minus_count, last) = finished.max() else panic("any size has two ends")
  var at = last, lines: List<Size> = [ends[last]]
  for count in reverse 1..=-minus_count {
    at = runs[at][count]?.previous else panic("a run extends a shorter one")
    lines.push(ends[at])
  }

  (lines.reversed(), score)
}

// Takes turns at the lines across and the lines along, starting from `across`, until neither helps.
fn climb(fits: [Fit], across: Lines, along_limit: BandCount, across_limit: BandCount) -> Layout {
  turned = fits.map(fit => fit.turned())

  // The start may have too many lines, so it isn't an answer until both sets have been chosen.
  var best = best_along(turned, best_along(fits, across, along_limit).along, across_limit).turned()
  loop {
    next =
      best_along(turned, best_along(fits, best.across, along_limit).along, across_limit).turned()
    if not next.beats(best) { return best }
    best = next
  }
}

// Climbs from every candidate line across at once, and from random choices of them. The seed is
// fixed, so the same stock always gives the same chart.
fn best_climb(fits: [Fit], along_limit: BandCount, across_limit: BandCount) -> Layout {
  ends = candidates(fits.map(fit => fit.turned()))
  var best = climb(fits, ends, along_limit, across_limit), rng = random.new(1)
  if across_limit >= ends.size - 1 { return best }
  for _ in 0..random_starts {
    // allow(slow-guard): checking the order of a few lines costs far less than the climb.
    next = climb(fits, rng.sample(ends, across_limit + 1).sorted(), along_limit, across_limit)
    if next.beats(best) { best = next }
  }

  best
}

// The rows are `along` in the result.
fn search(fits: [Fit], limits: Limits) -> Layout {
  rows_first = best_climb(fits, limits.rows, limits.columns)
  columns_first = best_climb(fits.map(fit => fit.turned()), limits.columns, limits.rows).turned()
  if columns_first.beats(rows_first) { columns_first } else { rows_first }
}

fn whole_steps(span: Span, scale: Scale) -> Steps? {
  low = span.low.ceil_div(scale.step)
  high = span.high / scale.step
  if low < high { Steps { low, high } } else { none }
}

// Returns none if no size in stock fits even the smallest cell.
pub fn plan(gear: Gear, system: System, limits: Limits) -> Chart? {
  claim if result is some(planned) { planned.items == gear.items }

  row_scale = gear.row.scale(system)
  column_scale = gear.column.scale(system)
  fits = gear.items.filter(item => item.is_in_stock()).filter_map(item => Fit {
    along: try whole_steps(item.fit.row, row_scale),
    across: try whole_steps(item.fit.column, column_scale),
  })

  if fits.is_empty() { return none }
  best = search(fits, limits)
  Chart(gear.items, Axis(row_scale, best.along), Axis(column_scale, best.across))
}
