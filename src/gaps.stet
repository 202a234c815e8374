// Lets a model's sizes meet where its maker gives whole numbers, such as 16-17 in and 18-19 in.
import ./keys { ModelKey, model_key }
import ./region { Amount, Region, Span }
import ./stock { Gear, Item }
import ./units { Dimension, Unit }

// Sizes end at `below` and begin at `above`, and are taken to meet at `meeting`.
data Gap { below: Amount, above: Amount, meeting: Amount }

// The gap is from a whole number of one of the four units to the next. Inches meet halfway, and the
// rest at the higher number.
spec fn Gap.is_whole(self, dimension: Dimension) -> Bool {
  is_halfway = 2 * @meeting == @below + @above
  is_higher = @meeting == @above
  match dimension {
    :length => (@is_one(:centimeter) and is_higher) or (@is_one(:inch) and is_halfway)
    :weight => (@is_one(:kilogram) or @is_one(:pound)) and is_higher
  }
}

spec fn Gap.is_one(self, unit: Unit) -> Bool {
  @below % (1000 * unit.thousandth) == 0 and @above - @below == 1000 * unit.thousandth
}

// One size ends at the gap, another begins there, and none takes in anything between.
spec fn Gap.is_left_by(self, spans: [Span]) -> Bool {
  spans.any(span => span.high == @below)
    and spans.any(span => span.low == @above)
    and spans.all(span => span.high <= @below or @above <= span.low)
}

spec fn is_gap(gap: Gap, spans: [Span], dimension: Dimension) -> Bool {
  gap.is_whole(dimension) and gap.is_left_by(spans)
}

spec fn are_all_gaps(gaps: [Gap], spans: [Span], dimension: Dimension) -> Bool {
  every gap: Gap { gaps.has(gap) == is_gap(gap, spans, dimension) }
}

// An end at one of the model's gaps has moved to where the sizes meet, and any other is as written.
spec fn is_closed(closed: Span, written: Span, model: [Span], dimension: Dimension) -> Bool {
  moves_low = any gap: Gap { is_gap(gap, model, dimension) and gap.above == written.low }
  moves_high = any gap: Gap { is_gap(gap, model, dimension) and gap.below == written.high }
  (moves_low or closed.low == written.low)
    and (moves_high or closed.high == written.high)
    and every gap: Gap {
      if is_gap(gap, model, dimension) {
        (gap.above != written.low or closed.low == gap.meeting)
          and (gap.below != written.high or closed.high == gap.meeting)
      }
    }
}

const whole_units: List<Unit> = [:centimeter, :inch, :kilogram, :pound]

// Returns none unless the two are a whole number of some unit and the next.
fn gap_between(below: Amount, above: Amount, dimension: Dimension) -> Gap? {
  claim every gap: Gap {
    (result == gap) == (gap.below == below and gap.above == above and gap.is_whole(dimension))
  }

  for unit in whole_units {
    one = 1000 * unit.thousandth
    if unit.dimension == dimension and below % one == 0 and above == below + one {
      return Gap { below, above, meeting: if unit is :inch { below + one / 2 } else { above } }
    }
  }

  none
}

// `spans` has one measurement of each of a model's sizes.
fn gaps_in(spans: [Span], dimension: Dimension) -> List<Gap> {
  claim are_all_gaps(result, spans, dimension)

  rising = spans.sorted_by(span => span.low)
  first = rising.first() else return []

  // `reach` is the highest end so far, so no size takes in what's between it and the next one.
  var gaps = List<Gap>(), reach = first.high
  for at, span in rising {
    invariant rising.any(each => each.high == reach)
    invariant every each in rising[..at] { each.high <= reach }
    invariant reach == first.high or any each in rising[..at] { each.high == reach }
    invariant every gap: Gap {
      gaps.has(gap) == (is_gap(gap, rising, dimension) and gap.below < reach)
    }

    if gap_between(reach, span.low, dimension) is some(gap) { gaps.push(gap) }
    reach = max(reach, span.high)
  }

  gaps
}

fn widened(span: Span, gaps: [Gap]) -> Span {
  claim every model: [Span], dimension: Dimension {
    if are_all_gaps(gaps, model, dimension) { is_closed(result, span, model, dimension) }
  }

  Span {
    low: gaps.first_where(gap => gap.above == span.low)?.meeting else span.low,
    high: gaps.first_where(gap => gap.below == span.high)?.meeting else span.high,
  }
}

// The gaps in each of a model's two measurements.
data ModelGaps { row: List<Gap>, column: List<Gap> }

spec fn sizes_of(gear: Gear, model: ModelKey) -> [Item] {
  gear.items.filter(item => model_key(item) == model)
}

spec fn rows_of(sizes: [Item]) -> [Span] { sizes.map(item => item.fit.row) }

spec fn columns_of(sizes: [Item]) -> [Span] { sizes.map(item => item.fit.column) }

spec fn ModelGaps.are_of(self, sizes: [Item], gear: Gear) -> Bool {
  are_all_gaps(@row, rows_of(sizes), gear.row.dimension)
    and are_all_gaps(@column, columns_of(sizes), gear.column.dimension)
}

fn gaps_by_model(gear: Gear) -> Map<ModelKey, ModelGaps> {
  claim every model, gaps in result { gaps.are_of(sizes_of(gear, model), gear) }

  var models = Map<ModelKey, ModelGaps>()
  for key, sizes in gear.items.group_by(item => model_key(item)) {
    invariant every model, gaps in models { gaps.are_of(sizes_of(gear, model), gear) }

    prove sizes == sizes_of(gear, key)
    models[key] = ModelGaps {
      row: gaps_in(sizes.map(item => item.fit.row), gear.row.dimension),
      column: gaps_in(sizes.map(item => item.fit.column), gear.column.dimension),
    }
  }

  models
}

spec fn is_closed_size(closed: Item, written: Item, gear: Gear) -> Bool {
  sizes = sizes_of(gear, model_key(written))
  closed == Item { ..written, fit: closed.fit }
    and is_closed(closed.fit.row, written.fit.row, rows_of(sizes), gear.row.dimension)
    and is_closed(closed.fit.column, written.fit.column, columns_of(sizes), gear.column.dimension)
}

// Returns the gear as if the manager had typed the closed ranges.
pub fn close(gear: Gear) -> Gear {
  claim result == Gear { ..gear, items: result.items } and result.items.size == gear.items.size
  claim every at, item in gear.items { is_closed_size(result.items[at], item, gear) }

  models = gaps_by_model(gear)
  items = gear.items.map(item => {
    gaps = models.get(model_key(item)) else panic("every size's model was looked at")
    row = widened(item.fit.row, gaps.row)
    column = widened(item.fit.column, gaps.column)
    closed = Item { ..item, fit: Region { row, column } }
    prove is_closed_size(closed, item, gear)
    closed
  })

  Gear { ..gear, items }
}

// A size loses nobody, gains at most `most` at each end, and stays within its model's whole range.
spec fn is_modest(closed: Span, written: Span, model: [Span], dimension: Dimension) -> Bool {
  most = match dimension {
    :length => 500 * Unit.inch.thousandth
    :weight => 1000 * Unit.kilogram.thousandth
  }

  0 <= written.low - closed.low <= most
    and 0 <= closed.high - written.high <= most
    and model.any(span => span.low <= closed.low)
    and model.any(span => closed.high <= span.high)
}

// The harm to rule out: closing the gaps loses a customer, or offers one a size that's well off, or
// the top size to someone who's too big for any.
pub proof fn stays_near_the_maker(closed: Item, written: Item, gear: Gear) {
  require gear.items.has(written), is_closed_size(closed, written, gear)

  spec sizes = sizes_of(gear, model_key(written))
  claim is_modest(closed.fit.row, written.fit.row, rows_of(sizes), gear.row.dimension)
  claim is_modest(closed.fit.column, written.fit.column, columns_of(sizes), gear.column.dimension)
}

// Whether closing the gaps would widen a size that's in stock.
pub fn would_widen_stock(gear: Gear) -> Bool {
  claim result == any at, item in gear.items { item.owned > 0 and close(gear).items[at] != item }

  closed = close(gear)
  for at, item in gear.items {
    if item.is_in_stock() and closed.items[at].fit != item.fit { return true }
  }

  false
}
