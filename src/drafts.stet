// Finds the best splits for a given number of sheets, by drafting sheets for many parts of the
// rows' measurement and piecing the best together. A poor choice here can only cost coverage.
//
// There isn't time for a full search of every part. So each begins as a rough draft, and only those
// that look best are finished. The work is counted and not timed, so the result is repeatable.
//
// The numbers below are rules of thumb for sharing that work out. No proof depends on them, but
// changing one can move a large stock's splits without changing its edition code.
import ./chart { Grid }
import ./layout { Fit, Limits, Steps }

// Work is counted as in `climb_work`. This much takes about a hundredth of a second.
const work_per_size = 200_000

// Past this many sizes, more work would only keep the manager waiting.
const most_sizes_counted = 500

// Even the roughest draft gets this many random starts, and this much work for each climb.
const rough_starts = 3
const rough_climb_work = 30_000  // That's enough for all of a real shop's sizes.

// One climb can get stuck on a poor layout, so a draft leaves out sizes to afford this many.
const climbs_wanted = 8

// But it never goes below this many sizes, which is more than a real shop has of one kind of gear.
const fewest_sizes_searched = 32

// Besides its random starts, a draft has a climb that starts from every line at once. Picking its
// sizes and scoring its grid count as another.
const overhead_climbs = 2

// The survey begins no further round once it has used a fifth of the allowance. Its last round can
// then bring that to about four fifths, which leaves some for moving splits and finishing sheets.
const survey_shares = 5

// It isn't known how many drafts will be finished. So each takes a twelfth of the work that's left,
// which gives the first ones a close look, and leaves some for however many follow.
const finishing_shares = 12

// A sheet that's laid out for just what the sizes fit within `part`. Its rows may stop short of
// that.
pub data Draft { part: Steps, grid: Grid, score: Int }

pub spec fn keeps_to(chart: [Draft], limits: Limits) -> Bool {
  every draft in chart { limits.allow(draft.grid) }
}

pub fn total_score(chart: [Draft]) -> Int { chart.sum(draft => draft.score) }

pub type Drafts {
  fits: List<Fit>,
  pub readonly limits: Limits,
  cuts: List<Size>,  // Splits fall on the ends of ranges, as lines do.
  known: Map<Steps, Draft?> = Map(),
  finished: Set<Steps> = Set(),
  work_done: Int = 0,
}
  claim every _, known in @known {
    if known is some(draft) { @limits.allow(draft.grid) }
  }

pub fn Drafts.new(fits: [Fit], limits: Limits) -> Drafts {
  Drafts { fits, limits, cuts: layout.candidates(fits) }
}

fn Drafts.allowance(self) -> Int { work_per_size * min(@fits.size, most_sizes_counted) }

fn Drafts.work_left(self) -> Int { max(@allowance() - @work_done, 0) }

// The part between two of the cuts.
fn Drafts.between(self, from: Size, to: Size) -> Steps {
  Steps { low: @cuts[from], high: @cuts[to] }
}

fn Drafts.whole(self) -> Steps { @between(0, @cuts.size - 1) }

// Returns the position of the cut that's at this line.
fn Drafts.cut_at(self, line: Size) -> Size { @cuts.partition_point(cut => cut < line) }

fn overlap(a: Steps, b: Steps) -> Steps? {
  low = max(a.low, b.low)
  high = min(a.high, b.high)
  if low < high { Steps { low, high } } else { none }
}

// About how long one climb takes. That's mostly down to the number of different range ends, since
// it scores a band between every two.
fn climb_work(fits: [Fit]) -> Int {
  setup_ends = 12    // Building its tables takes time even with few ends, so it counts as more.
  work_per_fit = 40  // Each turn of the climb also goes through the sizes.
  (layout.candidate_count(fits) + setup_ends).pow(2) + work_per_fit * fits.size
}

// Returns as many of the best-scoring sizes as can be climbed with this much work.
fn affordable(fits: [Fit], work: Int) -> List<Fit> {
  ranked = fits.sorted_by(fit => -fit.score_alone())
  var count = fewest_sizes_searched
  while count < ranked.size and climb_work(ranked.first_items(count + count / 2)) <= work {
    count += count / 2
  }

  copy ranked.first_items(count)
}

// Spends about `work`, but no less than a rough draft takes. A sheet has to have a filled box.
fn Drafts.lay_out(edit self, part: Steps, work: Int) -> Draft? {
  claim if result is some(draft) { @limits.allow(draft.grid) }

  fits = @fits.filter_map(fit => Fit { ..fit, along: try overlap(fit.along, part) })
  if fits.is_empty() { return none }
  searched = affordable(fits, max(work / climbs_wanted, rough_climb_work))
  starts = (work / climb_work(searched)).clamp(rough_starts, layout.most_starts)
  @work_done += (starts + overhead_climbs) * climb_work(searched)
  grid = layout.best_grid(searched, @limits, starts)
  score = layout.score(fits, grid)
  if score > 0 { Draft { part, grid, score } } else { none }
}

// Returns the part's score, by a rough draft unless there's a finished one. With only a few cuts,
// there's time for a closer look at each part. There are about half as many parts as the square of
// the cuts, so this shares out a quarter of the allowance.
fn Drafts.estimate(edit self, part: Steps) -> Int {
  if not @known.has(part) {
    draft = @lay_out(part, @allowance() / (2 * @cuts.size.pow(2)))
    @known[part] = draft
  }

  if @known.get(part) is some(some(draft)) { draft.score } else { 0 }
}

// Returns none if no size fits anyone in the stretch. Each takes a share of the work that's left.
pub fn Drafts.finish(edit self, stretch: Steps) -> Draft? {
  claim if result is some(draft) { @limits.allow(draft.grid) }

  part = try overlap(stretch, @whole())
  if not @finished.has(part) {
    draft = @lay_out(part, @work_left() / finishing_shares)
    @known[part] = draft
    @finished.add(part)
  }

  try @known.get(part)
}

pub fn Drafts.scored(self, part: Steps, grid: Grid) -> Draft {
  Draft { part, grid, score: layout.score(@fits, grid) }
}

// The whole chart on one sheet, which always gets the full search.
pub fn Drafts.one_sheet(self) -> Draft {
  @scored(@whole(), layout.best_grid(@fits, @limits, layout.most_starts))
}

// Drafts the part between every two cuts. If that would be too much work, it takes evenly spaced
// ones. Each halving of the spacing takes three times the work so far.
fn Drafts.survey(edit self) {
  last = @cuts.size - 1
  var spacing = 1
  while spacing < last { spacing *= 2 }
  while spacing > 1 and @work_done < @allowance() / survey_shares {
    spacing /= 2
    for from in 0..last by spacing {
      for to in from + spacing..last + spacing by spacing {
        _ = @estimate(@between(from, min(to, last)))
      }
    }
  }
}

// Looks for the best split between two cuts, by ever smaller moves from `start`.
fn Drafts.try_splits(edit self, from: Size, start: Size, to: Size) {
  var best = start, move = to - from
  while move > 1 {
    move = if @work_left() > 0 { move.ceil_div(2) } else { 0 }
    best = [best, best - move, best + move]
        .filter(cut => from < cut < to)
        .max_by(cut => @estimate(@between(from, cut)) + @estimate(@between(cut, to)))
      else return
  }
}

// The best way to reach a cut with some number of sheets, and where the last of them begins.
data Route { score: Int, bands: Int, previous: Size }

fn Route.beats(self, other: Route) -> Bool { (@score, -@bands) > (other.score, -other.bands) }

// Returns the cuts of the best chart that the drafts so far can make, including its two ends. Of
// equally good ones, it has the fewest rows and columns.
fn Drafts.pieced_together(self, count: Size) -> List<Size>? {
  var hops = List<(Size, Route)>()
  for part, known in @known {
    draft = known else continue
    bands = draft.grid.rows.size + draft.grid.columns.size - 2
    hop = Route { score: draft.score, bands, previous: @cut_at(part.low) }
    hops.push((@cut_at(part.high), hop))
  }

  var routes = List.filled(count + 1, List<Route?>.filled(@cuts.size, none))
  routes[0][0] = Route { score: 0, bands: 0, previous: 0 }
  for sheets in 0..count {
    for (to, hop) in hops {
      before = routes[sheets][hop.previous] else continue
      route = Route { ..hop, score: before.score + hop.score, bands: before.bands + hop.bands }
      if routes[sheets + 1][to] is some(best) and not route.beats(best) { continue }
      routes[sheets + 1][to] = route
    }
  }

  var cuts: List<Size> = [@cuts.size - 1]
  for sheets in reverse 1..=count {
    cuts.push((try routes[sheets][cuts[cuts.size - 1]]).previous)
  }

  cuts.reversed()
}

// Moves each split while that helps, and then finishes the sheets. Either may change which chart is
// best, so it goes on until the best is a finished one.
fn Drafts.settle(edit self, count: Size) -> List<Size>? {
  loop {
    cuts = try @pieced_together(count)
    before = (@known.size, @finished.size)
    for at in 1..count { @try_splits(cuts[at - 1], cuts[at], cuts[at + 1]) }
    if @known.size > before.0 { continue }
    for at in 0..count { _ = @finish(@between(cuts[at], cuts[at + 1])) }
    if @finished.size == before.1 { return cuts }
  }
}

// Returns the best chart with one more sheet than `fewer`, or none if the stock can't fill them.
pub fn Drafts.one_more(edit self, fewer: [Draft]) -> List<Draft>? {
  claim if result is some(chart) { chart.size == fewer.size + 1 and keeps_to(chart, @limits) }

  if @known.is_empty() { @survey() }
  for draft in fewer {
    from = @cut_at(draft.part.low)
    to = @cut_at(draft.part.high)
    @try_splits(from, (from + to) / 2, to)
  }

  cuts = try @settle(fewer.size + 1)
  var chart = List<Draft>()
  for at in 1..cuts.size { chart.push(try @finish(@between(cuts[at - 1], cuts[at]))) }
  chart
}
