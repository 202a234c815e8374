// Finds the people whom the stock doesn't fit, and what a chart leaves out by being simple.
import ./chart { Cell, Chart }
import ./region { Person, Region, everyone, is_in, times_in }
import ./stock { Item }

spec fn stock_fits(items: [Item], person: Person) -> Bool {
  any item in items { item.owned > 0 and item.fit.has(person) }
}

spec fn is_offered(chart: Chart?, person: Person) -> Bool {
  chart is some(shown) and any row in shown.cells {
    any cell in row { cell.first is not none and cell.region.has(person) }
  }
}

pub fn nothing_fits(items: [Item]) -> List<Region> {
  claim every person: Person { is_in(result, person) == not stock_fits(items, person) }
  claim every person: Person { times_in(result, person) <= 1 }

  everyone.without(items.filter(item => item.is_in_stock()).map(item => item.fit))
}

pub fn all_cells(chart: Chart?) -> List<Cell> {
  shown = chart else return []
  shown.cells.flat_map(row => row)
}

// The people who get a first choice.
pub fn offered(chart: Chart?) -> List<Region> {
  claim every person: Person { is_in(result, person) == is_offered(chart, person) }

  all_cells(chart).filter(cell => cell.first is not none).map(cell => cell.region)
}

// People whom the chart offers nothing, and the position of a size in stock that fits them all.
pub data Loss { region: Region, item: Size }

spec fn is_listed(losses: [Loss], person: Person) -> Bool {
  any loss in losses { loss.region.has(person) }
}

spec fn times_listed(losses: [Loss], person: Person) -> Int {
  losses.count(loss => loss.region.has(person))
}

pub fn lost(items: [Item], chart: Chart?) -> List<Loss> {
  claim every person: Person {
    is_listed(result, person) == (stock_fits(items, person) and not is_offered(chart, person))
  }

  claim every loss in result {
    loss.item < items.size and items[loss.item].owned > 0 and every person: Person {
      if loss.region.has(person) { items[loss.item].fit.has(person) }
    }
  }

  // Someone whom several sizes fit is listed once, under the first.
  claim every person: Person { times_listed(result, person) <= 1 }
  claim every loss in result {
    every person: Person {
      if loss.region.has(person) { not stock_fits(items[..loss.item], person) }
    }
  }

  var losses = List<Loss>(), settled = offered(chart)
  for at, item in items {
    invariant every person: Person {
      is_in(settled, person) == (stock_fits(items[..at], person) or is_offered(chart, person))
    }

    invariant every person: Person {
      is_listed(losses, person)
        == (stock_fits(items[..at], person) and not is_offered(chart, person))
    }

    invariant every person: Person { times_listed(losses, person) <= 1 }
    invariant every loss in losses {
      loss.item < at and every person: Person {
        if loss.region.has(person) { not stock_fits(items[..loss.item], person) }
      }
    }

    if not item.is_in_stock() { continue }
    losses.append(item.fit.without(settled).map(region => Loss { region, item: at }))
    settled.push(item.fit)
  }

  losses
}

// Returns the positions of the sizes that could be a fallback for just some of a cell's people.
pub fn partial_fallbacks(items: [Item], cell: Cell) -> List<Size> {
  claim every at in 0..items.size {
    result.has(at)
      == (cell.first is not none
        and cell.fallback is none
        and cell.first != at
        and items[at].owned > 0
        and any person: Person { cell.region.has(person) and items[at].fit.has(person) })
  }

  var found = List<Size>()
  if cell.first is none or cell.fallback is not none { return found }
  for at, item in items {
    if cell.first != at and item.is_in_stock() and cell.region.overlaps(item.fit) { found.push(at) }
  }

  found
}

// Returns the sizes in stock that no cell names.
pub fn left_off(items: [Item], chart: Chart?) -> List<Item> {
  var named = Set<Size>(), unnamed = List<Item>()
  for cell in all_cells(chart) {
    named.extend([cell.first, cell.fallback].filter_map(at => at))
  }

  for at, item in items {
    if item.is_in_stock() and not named.has(at) { unnamed.push(item) }
  }

  unnamed
}

fn area(region: Region) -> i128 {
  i128(region.row.high - region.row.low + 1) * (region.column.high - region.column.low + 1)
}

// How much of what the stock fits is on the chart. It's rounded down, so it's only 100 if nobody is
// lost. Returns none if there's no stock.
pub fn percent_covered(chart: Chart?, losses: [Loss]) -> Int? {
  covered = offered(chart).sum(region => area(region))
  whole = covered + losses.sum(loss => area(loss.region))
  if whole == 0 { none } else { Int(covered * 100 / whole) }
}
