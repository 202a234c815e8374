// Finds the best splits for a given number of sheets, by drafting sheets for many parts of the
// rows' measurement and piecing the best together.
import ./chart { Grid }
import ./layout { Fit, Limits, Steps }

// A sheet that's laid out for just what the sizes fit within `part`. Its rows may stop short of
// that.
pub data Draft { part: Steps, grid: Grid, score: Int }

pub fn total_score(chart: [Draft]) -> Int { chart.sum(draft => draft.score) }

pub type Drafts {
  fits: List<Fit>,
  pub readonly limits: Limits,
  cuts: List<Size>,  // Splits fall on the ends of ranges, as lines do.
  known: Map<Steps, Draft?>,
}

pub fn Drafts.new(fits: [Fit], limits: Limits) -> Drafts {
  Drafts { fits, limits, cuts: layout.candidates(fits), known: Map() }
}

fn clipped(fits: [Fit], part: Steps) -> List<Fit> {
  fits.filter_map(fit => {
    low = max(fit.along.low, part.low)
    high = min(fit.along.high, part.high)
    if low < high { Fit { ..fit, along: Steps { low, high } } } else { none }
  })
}

// Returns none if no size fits anyone in the part.
pub fn Drafts.draft(edit self, part: Steps) -> Draft? {
  if @known.get(part) is some(draft) { return draft }
  fits = clipped(@fits, part)
  draft: Draft? = if fits.is_empty() {
    none
  } else {
    grid = layout.best_grid(fits, @limits)
    Draft { part, grid, score: layout.score(fits, grid) }
  }

  @known[part] = draft
  draft
}

// A sheet whose one box is just the size's own ranges.
pub fn Drafts.one_box(self, fit: Fit) -> Draft {
  grid = Grid { rows: [fit.along.low, fit.along.high], columns: [fit.across.low, fit.across.high] }
  Draft { part: fit.along, grid, score: layout.score(@fits, grid) }
}

// The best way to reach a cut with some number of sheets, and the part that the last is for.
data Route { score: Int, bands: Int, last: Steps }

// Returns the best chart that the drafts so far can make. Of equally good ones, it has the fewest
// rows and columns.
fn Drafts.pieced_together(self, count: Size) -> List<Draft>? {
  whole = Steps { low: @cuts[0], high: @cuts[@cuts.size - 1] }
  var routes = List.filled(count + 1, List<Route?>.filled(whole.high + 1, none))
  routes[0][whole.low] = Route { score: 0, bands: 0, last: whole }
  for sheets in 0..count {
    for part, known in @known {
      before = routes[sheets][part.low] else continue
      draft = known else continue
      score = before.score + draft.score
      bands = before.bands + draft.grid.rows.size + draft.grid.columns.size - 2
      if routes[sheets + 1][part.high] is some(best)
          and (best.score, -best.bands) >= (score, -bands) {
        continue
      }

      routes[sheets + 1][part.high] = Route { score, bands, last: part }
    }
  }

  var chart = List<Draft>(), at = whole.high
  for sheets in reverse 1..=count {
    part = (try routes[sheets][at]).last
    chart.push(try try @known.get(part))
    at = part.low
  }

  chart.reversed()
}

// Returns none if the stock can't fill that many sheets.
pub fn Drafts.best_chart(edit self, count: Size) -> List<Draft>? {
  cuts = copy @cuts
  if count == 1 {
    return [try @draft(Steps { low: cuts[0], high: cuts[cuts.size - 1] })]
  }

  for at, high in cuts {
    for low in cuts[..at] { _ = @draft(Steps { low, high }) }
  }

  @pieced_together(count)
}
