// Lets a model's sizes meet where its maker gives whole numbers, such as 16-17 in and 18-19 in.
import unicode
import ./region { Amount, Region, Span }
import ./stock { Gear, Item }
import ./units { Dimension, Unit }

// Sizes end at `below` and begin at `above`, and are taken to meet at `meeting`.
data Gap { below: Amount, above: Amount, meeting: Amount }

const whole_units: List<Unit> = [:centimeter, :inch, :kilogram, :pound]

// Returns none unless the two are a whole number of some unit and the next.
fn gap_between(below: Amount, above: Amount, dimension: Dimension) -> Gap? {
  for unit in whole_units {
    one = 1000 * unit.thousandth
    if unit.dimension == dimension and below % one == 0 and above == below + one {
      return Gap { below, above, meeting: if unit is :inch { below + one / 2 } else { above } }
    }
  }

  none
}

// `spans` has one measurement of each of a model's sizes.
fn gaps_in(spans: [Span], dimension: Dimension) -> List<Gap> {
  rising = spans.sorted_by(span => span.low)
  first = rising.first() else return []

  // `reach` is the highest end so far, so no size takes in what's between it and the next one.
  var gaps = List<Gap>(), reach = first.high
  for span in rising {
    if gap_between(reach, span.low, dimension) is some(gap) { gaps.push(gap) }
    reach = max(reach, span.high)
  }

  gaps
}

fn widened(span: Span, gaps: [Gap]) -> Span {
  Span {
    low: gaps.first_where(gap => gap.above == span.low)?.meeting else span.low,
    high: gaps.first_where(gap => gap.below == span.high)?.meeting else span.high,
  }
}

// The gaps in each of a model's two measurements.
data ModelGaps { row: List<Gap>, column: List<Gap> }

fn model_key(item: Item) -> (Text, Text) {
  (unicode.name_key(item.maker), unicode.name_key(item.model))
}

// Returns the gear as if the manager had typed the closed ranges.
pub fn close(gear: Gear) -> Gear {
  var models = Map<(Text, Text), ModelGaps>()
  for key, sizes in gear.items.group_by(item => model_key(item)) {
    models[key] = ModelGaps {
      row: gaps_in(sizes.map(item => item.fit.row), gear.row.dimension),
      column: gaps_in(sizes.map(item => item.fit.column), gear.column.dimension),
    }
  }

  items = gear.items.map(item => {
    gaps = models.get(model_key(item)) else panic("every size's model was looked at")
    row = widened(item.fit.row, gaps.row)
    column = widened(item.fit.column, gaps.column)
    Item { ..item, fit: Region { row, column } }
  })

  Gear { ..gear, items }
}

// Whether closing the gaps would widen a size that's in stock.
pub fn would_widen_stock(gear: Gear) -> Bool {
  closed = close(gear)
  for at, item in gear.items {
    if item.is_in_stock() and closed.items[at].fit != item.fit { return true }
  }

  false
}
