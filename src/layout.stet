// Chooses where a sheet's lines go. A poor choice here can only leave cells empty, since the sheet
// module decides what's in them.
//
// Given the columns, the best rows can be found exactly, and the other way around. So the search
// takes turns at each until neither improves, and does that from many starts.
import random
import ./axis { Lines }
import ./chart { Grid }

pub type BandCount = Int where it >= 1, "has to be at least 1"
pub type Percent = Decimal(2)
pub type MinGain = Percent where 0 <= it <= 100, "has to be from 0 to 100"

// A row or a column has to add more than `min_gain` percent of its sheet's best score, or it's
// just clutter.
pub data Limits { rows: BandCount, columns: BandCount, min_gain: MinGain }

pub spec fn Limits.allow(self, grid: Grid) -> Bool {
  grid.rows.size - 1 <= @rows and grid.columns.size - 1 <= @columns
}

// Returns `min_gain` percent of the score, rounded down.
pub fn Limits.gain_on(self, score: Int) -> Int { score * @min_gain.units / Percent(100).units }

pub const most_starts = 100

// The starts times the square of the candidates stay within this. See `random_starts`.
const most_search_work = 8_000_000

const worth_of_any_size = 200  // See `Choices.worth`.

// A range in whole steps of a scale.
pub data Steps { low: Size, high: Size } where low < high

// How well a size is stocked, as a percentage of the best-stocked one. 0 stands for no size.
pub type Depth = Int where 0 <= it <= 100

// Whom a size fits. `along` is the measurement whose lines are being chosen.
pub data Fit { along: Steps, across: Steps, depth: Depth }

// The score adds up each cell's area times its `Choices.worth`, less the cost of each band.
data Layout { along: Lines, across: Lines, score: Int }

data Budget { along: BandCount, across: BandCount, band_cost: Int, starts: Int = most_starts }

spec fn Layout.is_within(self, budget: Budget) -> Bool {
  @along.size - 1 <= budget.along and @across.size - 1 <= budget.across
}

fn Budget.turned(self) -> Budget { Budget { ..self, along: @across, across: @along } }

fn Fit.turned(self) -> Fit { Fit { along: @across, across: @along, depth: @depth } }

fn Layout.turned(self) -> Layout { Layout { along: @across, across: @along, score: @score } }

fn Layout.beats(self, other: Layout) -> Bool {
  (@score, -@along.size - @across.size) > (other.score, -other.along.size - other.across.size)
}

// The two best-stocked sizes that fit a cell.
data Choices { first: Depth = 0, fallback: Depth = 0 }

fn Choices.add(edit self, depth: Depth) {
  @fallback = max(@fallback, min(@first, depth))
  @first = max(@first, depth)
}

// Having a size at all counts for most. But if nothing else counted, a chart would send everyone to
// the few pieces with the widest range, and leave the well-stocked sizes on the rack.
fn Choices.worth(self) -> Int {
  if @first == 0 { 0 } else { worth_of_any_size + @first + @fallback }
}

pub fn Fit.score_alone(self) -> Int {
  (@along.high - @along.low) * (@across.high - @across.low) * Choices { first: @depth }.worth()
}

// Between two ends of ranges, moving a line changes the score at a steady rate. So a best layout
// has all its lines on such ends.
pub fn candidates(fits: [Fit]) -> List<Size> {
  var ends = Set<Size>()
  for fit in fits { ends.extend([fit.along.low, fit.along.high]) }
  ends.keys().sorted()
}

pub fn candidate_count(fits: [Fit]) -> Int {
  candidates(fits).size + candidates(fits.map(fit => fit.turned())).size
}

// Scores one band after another, all from the same start.
data Scorer {
  across: [Size],
  ends: [Size],

  // For each end and each band across, the sizes that have begun and that stop at that end.
  stopping: List<List<Choices>>,
}

fn Scorer.new(across: [Size], ends: [Size]) -> Scorer {
  Scorer {
    across,
    ends,
    stopping: List.filled(ends.size, List.filled(across.size - 1, Choices {})),
  }
}

fn Scorer.begin(edit self, fit: Fit) {
  end = @ends.partition_point(each => each < fit.along.high)
  for band in 0..@across.size - 1 {
    if fit.across.low <= @across[band] and @across[band + 1] <= fit.across.high {
      @stopping[end][band].add(fit.depth)
    }
  }
}

// Returns the score of the band from `start` to each later end. Just the sizes that begin at or
// before `start` have to have begun.
fn Scorer.scores_from(self, start: Size) -> List<Int> {
  var scores = List.filled(@ends.size, 0), reaching = List.filled(@across.size - 1, Choices {})
  var per_step = 0
  for end in reverse start + 1..@ends.size {
    for band, stopping in @stopping[end] {
      if stopping.first == 0 { continue }
      before = reaching[band].worth()
      reaching[band].add(stopping.first)
      reaching[band].add(stopping.fallback)
      per_step += (@across[band + 1] - @across[band]) * (reaching[band].worth() - before)
    }

    scores[end] = (@ends[end] - @ends[start]) * per_step
  }

  scores
}

// The best way to end a run of bands at one candidate, and the candidate where its last band
// begins.
data Run { score: Int, previous: Size }

// Returns the best lines along, for these lines across. Of equally good ones, it has the fewest.
fn best_along(fits: [Fit], across: Lines, budget: Budget) -> Layout {
  require not fits.is_empty()
  claim result.along.size - 1 <= budget.along and result.across == across

  ends = candidates(fits)
  most = min(budget.along, ends.size - 1)
  var scorer = Scorer(across, ends)

  // runs[end][count] has `count` bands. A run can begin anywhere.
  var runs = List.filled(ends.size, List<Run?>.filled(most + 1, none))
  for start, low in ends {
    runs[start][0] = Run { score: 0, previous: start }
    for fit in fits {
      if fit.along.low == low { scorer.begin(fit) }
    }

    gains = scorer.scores_from(start)
    for end in start + 1..ends.size {
      for count in 0..most {
        before = runs[start][count] else break
        score = before.score + gains[end] - budget.band_cost
        if runs[end][count + 1] is some(best) and best.score >= score { continue }
        runs[end][count + 1] = Run { score, previous: start }
      }
    }
  }

  (along, score) = best_run(runs, ends)
  Layout { along, across, score: score - budget.band_cost * (across.size - 1) }
}

// Picks the best run that has the fewest bands, and follows it back to find its lines.
fn best_run(runs: [List<Run?>], ends: [Size]) -> (Lines, Int) {
  claim any by_count in runs { result.0.size <= by_count.size }

  var finished = List<(Int, Int, Int)>()
  for end, by_count in runs {
    invariant every each in finished { 0 <= each.2 < runs.size and 0 < -each.1 < runs[each.2].size }

    for count, run in by_count {
      if count > 0 and run is some(found) { finished.push((found.score, -count, end)) }
    }
  }

  (score, minus_count, last) = finished.max() else panic("any size has two ends")
  var at = last, lines: List<Size> = [ends[last]]
  for count in reverse 1..=-minus_count {
    at = runs[at][count]?.previous else panic("a run extends a shorter one")
    lines.push(ends[at])
  }

  (lines.reversed(), score)
}

// Chooses the lines along for these lines across, and then new lines across for those.
fn take_turns(fits: [Fit], across: Lines, budget: Budget) -> Layout {
  claim result.is_within(budget)

  along = best_along(fits, across, budget).along
  best_along(fits.map(fit => fit.turned()), along, budget.turned()).turned()
}

fn climb(fits: [Fit], start: Lines, budget: Budget) -> Layout {
  claim result.is_within(budget)

  var best = take_turns(fits, start, budget)
  loop {
    next = take_turns(fits, best.across, budget)
    if not next.beats(best) { return best }
    best = next
  }
}

// A climb's time grows with the square of the number of candidates. A real shop's stock gets all
// the budget's starts, and one with hundreds of different range ends gets fewer, so that it's done
// in seconds.
fn random_starts(fits: [Fit], budget: Budget) -> Int {
  min(budget.starts, most_search_work / candidate_count(fits).pow(2))
}

// Climbs from every candidate line across at once, and from random choices of them. The seed is
// fixed, so the same stock always gives the same chart.
fn best_climb(fits: [Fit], budget: Budget) -> Layout {
  claim result.is_within(budget)

  ends = candidates(fits.map(fit => fit.turned()))
  most = min(budget.across, ends.size - 1)
  var best = climb(fits, ends, budget), rng = random.new(1)
  for _ in 0..random_starts(fits, budget) {
    // allow(slow-guard): checking the order of a few lines costs far less than the climb.
    next = climb(fits, rng.sample(ends, rng.between(1, most) + 1).sorted(), budget)
    if next.beats(best) { best = next }
  }

  best
}

fn search(fits: [Fit], budget: Budget) -> Layout {
  claim result.is_within(budget)

  along_first = best_climb(fits, budget)
  across_first = best_climb(fits.map(fit => fit.turned()), budget.turned()).turned()
  if across_first.beats(along_first) { across_first } else { along_first }
}

// The fits' `along` is the rows. A first search finds what `min_gain` is a percentage of.
pub fn best_grid(fits: [Fit], limits: Limits, starts: Int) -> Grid {
  claim limits.allow(result)

  free = Budget { along: limits.rows, across: limits.columns, band_cost: 0, starts }
  fullest = search(fits, free)
  band_cost = limits.gain_on(fullest.score)
  best = if band_cost == 0 { fullest } else { search(fits, Budget { ..free, band_cost }) }
  Grid { rows: best.along, columns: best.across }
}

// A sheet's score, with nothing taken off for its rows and columns.
pub fn score(fits: [Fit], grid: Grid) -> Int {
  var total = 0
  for row in 1..grid.rows.size {
    ends = grid.rows[row - 1..row + 1]
    var scorer = Scorer(grid.columns, ends)
    for fit in fits {
      if fit.along.low <= ends[0] and ends[1] <= fit.along.high {
        scorer.begin(Fit { ..fit, along: Steps { low: ends[0], high: ends[1] } })
      }
    }

    total += scorer.scores_from(0)[1]
  }

  total
}
