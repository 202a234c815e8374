// Finds the people whom the stock doesn't fit, and what a chart leaves out by being simple.
import ./chart { Chart }
import ./region { Person, Region, everyone, is_in, times_in }
import ./sheet { Cell }
import ./stock { Item }
import ./wording

spec fn stock_fits(items: [Item], person: Person) -> Bool {
  any item in items { item.owned > 0 and item.fit.has(person) }
}

spec fn is_offered(chart: Chart?, person: Person) -> Bool {
  chart is some(shown) and any row in shown.cells {
    any cell in row { cell.first is not none and cell.region.has(person) }
  }
}

pub fn nothing_fits(items: [Item]) -> List<Region> {
  claim every person: Person { is_in(result, person) == not stock_fits(items, person) }
  claim every person: Person { times_in(result, person) <= 1 }

  everyone.without(items.filter(item => item.is_in_stock()).map(item => item.fit))
}

pub fn all_cells(chart: Chart?) -> List<Cell> {
  claim every cell: Cell {
    result.has(cell) == (chart is some(shown) and any row in shown.cells { row.has(cell) })
  }

  shown = chart else return []
  shown.cells.flat_map(row => row)
}

spec fn filled_count(cell: Cell) -> Int {
  if cell.first is none { 0 } else { head_count(cell.region) }
}

// The people who get a first choice.
pub fn offered(chart: Chart?) -> List<Region> {
  claim every person: Person { is_in(result, person) == is_offered(chart, person) }

  // Each filled cell is counted once, so the chart's percentage can't be inflated.
  claim if chart is some(shown) {
    result.sum(region => head_count(region))
      == shown.cells.sum(row => row.sum(cell => filled_count(cell)))
  }

  proof filter_sum(
    all_cells(chart),
    cell => cell.first is not none,
    cell => head_count(cell.region),
  )
  if chart is some(shown) {
    proof sum_by_pieces(all_cells(chart), shown.cells, cell => filled_count(cell))
  }

  all_cells(chart).filter(cell => cell.first is not none).map(cell => cell.region)
}

// People whom the chart offers nothing, and the position of a size in stock that fits them all.
pub data Loss { region: Region, item: Size }

spec fn is_listed(losses: [Loss], person: Person) -> Bool {
  any loss in losses { loss.region.has(person) }
}

spec fn times_listed(losses: [Loss], person: Person) -> Int {
  losses.count(loss => loss.region.has(person))
}

pub fn lost(items: [Item], chart: Chart?) -> List<Loss> {
  claim every person: Person {
    is_listed(result, person) == (stock_fits(items, person) and not is_offered(chart, person))
  }

  claim every loss in result {
    loss.item < items.size and items[loss.item].owned > 0 and every person: Person {
      if loss.region.has(person) { items[loss.item].fit.has(person) }
    }
  }

  // Someone whom several sizes fit is listed once, under the first.
  claim every person: Person { times_listed(result, person) <= 1 }
  claim every loss in result {
    every person: Person {
      if loss.region.has(person) { not stock_fits(items[..loss.item], person) }
    }
  }

  var losses = List<Loss>(), settled = offered(chart)
  for at, item in items {
    invariant every person: Person {
      is_in(settled, person) == (stock_fits(items[..at], person) or is_offered(chart, person))
    }

    invariant every person: Person {
      is_listed(losses, person)
        == (stock_fits(items[..at], person) and not is_offered(chart, person))
    }

    invariant every person: Person { times_listed(losses, person) <= 1 }

    if not item.is_in_stock() { continue }
    losses.append(item.fit.without(settled).map(region => Loss { region, item: at }))
    settled.push(item.fit)
  }

  losses
}

// The harm to rule out: staff go to a customer's own sheet and find nothing, though the stock fits
// them, and the manager's list leaves them out because some other sheet has a size for them.
pub proof fn offered_on_own_sheet_or_listed(chart: Chart, at: Size, customer: Person) {
  require at < chart.sheets.size and stock_fits(chart.items, customer)
  require wording.names(chart.row_scale, chart.titles()[at], customer.row)

  claim is_listed(lost(chart.items, chart), customer) != any row in chart.sheets[at].cells {
    any cell in row { cell.first is not none and cell.region.has(customer) }
  }

  prove every other, sheet in chart.sheets {
    if other != at { not (sheet.rows.low() <= customer.row <= sheet.rows.high()) }
  }

  prove every sheet in chart.sheets {
    every row in sheet.cells {
      every cell in row {
        if cell.region.has(customer) { sheet.rows.low() <= customer.row <= sheet.rows.high() }
      }
    }
  }

  prove every row in chart.sheets[at].cells { chart.cells.has(row) }
  prove every row in chart.cells {
    any sheet in chart.sheets { sheet.cells.has(row) }
  }
}

// Returns the positions of the sizes that could be a fallback for just some of a cell's people.
pub fn partial_fallbacks(items: [Item], cell: Cell) -> List<Size> {
  claim every at in 0..items.size {
    result.has(at)
      == (cell.first is not none
        and cell.fallback is none
        and cell.first != at
        and items[at].owned > 0
        and any person: Person { cell.region.has(person) and items[at].fit.has(person) })
  }

  var found = List<Size>()
  if cell.first is none or cell.fallback is not none { return found }
  for at, item in items {
    if cell.first != at and item.is_in_stock() and cell.region.overlaps(item.fit) { found.push(at) }
  }

  found
}

spec fn is_named(chart: Chart?, at: Int) -> Bool {
  chart is some(shown) and any row in shown.cells {
    any cell in row { cell.first == at or cell.fallback == at }
  }
}

spec fn unnamed_stock(items: [Item], chart: Chart?, count: Int) -> [Item] {
  range_list(0, min(count, items.size))
    .filter(at => items[at].owned > 0 and not is_named(chart, at))
    .map(at => items[at])
}

// Returns the sizes in stock that no cell names, in the file's order.
pub fn left_off(items: [Item], chart: Chart?) -> List<Item> {
  claim result == unnamed_stock(items, chart, items.size)

  var named = Set<Size>(), unnamed = List<Item>()
  cells = all_cells(chart)
  for done, cell in cells {
    invariant every at: Size {
      named.has(at) == any each in cells[..done] { each.first == at or each.fallback == at }
    }

    named.extend([cell.first, cell.fallback].filter_map(at => at))
  }

  prove every at: Size { named.has(at) == is_named(chart, at) }
  for at, item in items {
    invariant unnamed == unnamed_stock(items, chart, at)

    if item.is_in_stock() and not named.has(at) { unnamed.push(item) }
  }

  unnamed
}

// How many different pairs of measurements are in the region.
spec fn head_count(region: Region) -> Int {
  claim result >= 1

  (region.row.high + 1 - region.row.low) * (region.column.high + 1 - region.column.low)
}

fn area(region: Region) -> i128 {
  claim result == head_count(region)

  i128(region.row.high - region.row.low + 1) * (region.column.high - region.column.low + 1)
}

// How much of what the stock fits is on the chart. It's rounded down, so it's only 100 if nobody is
// lost. Returns none if there's no stock.
pub fn percent_covered(chart: Chart?, losses: [Loss]) -> Int? {
  spec on_chart = offered(chart).sum(region => head_count(region))
  spec in_all = on_chart + losses.sum(loss => head_count(loss.region))
  claim if result is some(percent) { percent * in_all <= 100 * on_chart < (percent + 1) * in_all }
  claim (result is none) == (offered(chart).is_empty() and losses.is_empty())
  claim if result is some(percent) {
    0 <= percent <= 100 and (percent == 100) == losses.is_empty()
  }

  covered = offered(chart).sum(region => area(region))
  whole = covered + losses.sum(loss => area(loss.region))
  prove covered == on_chart and whole == in_all
  if whole == 0 { none } else { Int(covered * 100 / whole) }
}

// The harm to rule out: the manager reads "100%" or "none in stock", and doesn't look at a list
// that has someone on it. A chart that loses nobody does get its 100%.
pub proof fn percent_hides_nobody(items: [Item], chart: Chart?) {
  require if chart is some(shown) { shown.items == items }

  spec percent = percent_covered(chart, lost(items, chart))
  claim (percent is none) == every item in items { item.owned == 0 }
  claim if percent is some(covered) {
    (covered == 100) == every person: Person {
      if stock_fits(items, person) { is_offered(chart, person) }
    }
  }

  prove every item in items {
    if item.owned > 0 { percent is not none }
  } by {
    prove if item.owned > 0 { stock_fits(items, item.fit.corner()) }
  }

  prove every loss in lost(items, chart) { is_listed(lost(items, chart), loss.region.corner()) }
  prove every person: Person {
    if is_offered(chart, person) {
      any item in items { item.owned > 0 }
    }
  }

  prove if offered(chart).size > 0 { is_offered(chart, offered(chart)[0].corner()) }
}
