// Gives the sheets that a chart has to spare to stranded sizes, however little they add to its
// score. A size is stranded if its whole range is clear of the chart's rows, or only touches them.
import ./chart { Chart, Grid }
import ./drafts { Draft, Drafts, keeps_to }
import ./layout { Fit, Limits, Steps }
import ./region { Span, unlimited }
import ./scale { Scale }
import ./stock { Item }

// `fits` has each item in whole steps, or none if it can't go on a chart.
pub data Sizes { items: [Item], fits: [Fit?], row_scale: Scale, column_scale: Scale }

// Returns the stretches below, between and above the sheets' rows.
fn Sizes.openings(self, chart: [Draft]) -> List<Steps> {
  lows = [Size(0)] + chart.map(draft => draft.grid.bottom())
  highs = chart.map(draft => draft.grid.top()) + [Size(unlimited / @row_scale.step)]
  var openings = List<Steps>()
  for at, low in lows {
    if low < highs[at] { openings.push(Steps { low, high: highs[at] }) }
  }

  openings
}

// Returns the positions of the sizes that are stranded there. It goes by their exact ranges.
fn Sizes.stranded_in(self, opening: Steps) -> List<Size> {
  clear = Span { low: opening.low * @row_scale.step, high: opening.high * @row_scale.step }
  var stranded = List<Size>()
  for at, item in @items {
    if @fits[at] is not none and clear.covers(item.fit.row) { stranded.push(at) }
  }

  stranded
}

// Returns those of the wanted sizes that some box names.
fn Sizes.named(self, wanted: [Size], chart: [Draft]) -> Set<Size> {
  cells = Chart(@items, @row_scale, @column_scale, chart.map(draft => draft.grid)).cells.flatten()
  Set.of(wanted.filter(at => cells.any(cell => cell.first == at or cell.fallback == at)))
}

// A sheet whose one box is just the size's own ranges.
fn one_box(drafts: Drafts, fit: Fit) -> Draft {
  grid = Grid { rows: [fit.along.low, fit.along.high], columns: [fit.across.low, fit.across.high] }
  drafts.scored(fit.along, grid)
}

// Returns a sheet for the opening that names a size that's stranded there. The opening's best sheet
// may not, since other sizes can reach into it. Then a size gets a sheet to itself.
fn Sizes.sheet_for(self, edit drafts: Drafts, opening: Steps) -> Draft? {
  claim if result is some(offer) { drafts.limits.allow(offer.grid) }

  stranded = @stranded_in(opening)
  if stranded.is_empty() { return none }
  if drafts.finish(opening) is some(best) and @named(stranded, [best]).size > 0 { return best }
  stranded
    .filter_map(at => one_box(drafts, try @fits[at]))
    .sorted_by(own => -own.score)
    .first_where(own => @named(stranded, [own]).size > 0)
}

// The sheet for each opening that has been looked at.
type Offers = Map<Steps, Draft?>

spec fn all_keep_to(offers: Offers, limits: Limits) -> Bool {
  every _, known in offers {
    if known is some(offer) { limits.allow(offer.grid) }
  }
}

// Returns the best-scoring sheet for any of the chart's openings.
fn Sizes.best_offer(self, edit drafts: Drafts, edit offers: Offers, chart: [Draft]) -> Draft? {
  proved require all_keep_to(offers, drafts.limits)
  claim all_keep_to(offers, drafts.limits)
  claim if result is some(offer) { drafts.limits.allow(offer.grid) }

  openings = @openings(chart)
  for opening in openings {
    if not offers.has(opening) { offers[opening] = @sheet_for(edit drafts, opening) }
  }

  openings.filter_map(opening => try offers.get(opening)).max_by(offer => offer.score)
}

// Lays a sheet out again if it gives up some of its part to `added`, since its minimum gain then
// goes by a lower score. But that mustn't cost a wanted size its place.
fn Sizes.make_room(
  self,
  edit drafts: Drafts,
  take draft: Draft,
  added: Draft,
  wanted: [Size],
) -> Draft {
  claim if drafts.limits.allow((old draft).grid) { drafts.limits.allow(result.grid) }

  part = if draft.grid.top() < added.grid.top() {
    Steps { ..draft.part, high: min(draft.part.high, added.part.low) }
  } else {
    Steps { ..draft.part, low: max(draft.part.low, added.part.high) }
  }

  if part != draft.part
      and drafts.finish(part) is some(again)
      and @named(wanted, [again]).has_all(@named(wanted, [draft])) {
    return again
  }

  Draft { ..draft, part }
}

fn with_rows(drafts: Drafts, draft: Draft, rows: [Size]) -> Draft {
  drafts.scored(draft.part, Grid { rows, columns: draft.grid.columns })
}

// A sheet for stranded sizes may pass over another with a row that only says Ask. This cuts one
// such row out, which leaves two sheets, and an opening between them that can have a third.
fn Sizes.reopened(self, edit drafts: Drafts, chart: [Draft], wanted: [Size]) -> List<Draft>? {
  claim if result is some(cut) {
    cut.size == chart.size + 1
      and if keeps_to(chart, drafts.limits) { keeps_to(cut, drafts.limits) }
  }

  for at, draft in chart {
    rows = draft.grid.rows
    for line in 2..rows.size - 1 {
      if with_rows(drafts, draft, rows[line - 1..line + 1]).score > 0 { continue }
      if @sheet_for(edit drafts, Steps { low: rows[line - 1], high: rows[line] }) is none {
        continue
      }

      halves = [with_rows(drafts, draft, rows[..line]), with_rows(drafts, draft, rows[line..])]
      if halves.all(half => @named(wanted, [half]).size > 0) {
        return chart[..at] + halves + chart[at + 1..]
      }
    }
  }

  none
}

pub fn add(
  sizes: Sizes,
  edit drafts: Drafts,
  take chosen: List<Draft>,
  most_sheets: Int,
) -> List<Draft> {
  claim result.size <= max(old chosen.size, most_sheets)
  claim if keeps_to(old chosen, drafts.limits) { keeps_to(result, drafts.limits) }

  if chosen.size >= most_sheets { return chosen }
  wanted = sizes.openings(chosen).flat_map(opening => sizes.stranded_in(opening))
  if wanted.is_empty() { return chosen }

  // The best chart with one more sheet may name a stranded size already.
  var chart = chosen
  if drafts.one_more(chart) is some(next) and sizes.named(wanted, next).size > 0 { chart = next }

  var offers = Offers()
  while chart.size < most_sheets {
    invariant if keeps_to(old chosen, drafts.limits) { keeps_to(chart, drafts.limits) }

    added = sizes.best_offer(edit drafts, edit offers, chart) else {
      if chart.size + 2 > most_sheets { break }
      chart = sizes.reopened(edit drafts, chart, wanted) else break
      continue
    }

    for edit draft in chart { draft = sizes.make_room(edit drafts, draft, added, wanted) }
    chart.insert(chart.count(draft => draft.grid.top() < added.grid.top()), added)
  }

  chart
}
