// One grid of a chart. Wherever the lines were put, nothing gets in a cell unless it fits.
import ./axis { Axis }
import ./centering
import ./region { Person, Region, Span }
import ./stock { Item }
import ./wording

// `first` and `fallback` are positions in the sheet's items.
pub data Cell { region: Region, first: Size?, fallback: Size? }

// The shop owns this size, and it fits every single person in the region.
spec fn suits(item: Item, region: Region) -> Bool {
  item.owned > 0 and every person: Person {
    if region.has(person) { item.fit.has(person) }
  }
}

// Of the sizes that suit the region, other than `taken`, the choice is one that the shop owns most
// of. There's no choice only if there's no such size.
spec fn is_best(choice: Size?, items: [Item], region: Region, taken: Size?) -> Bool {
  if choice is some(at) {
    at < items.size
      and choice != taken
      and suits(items[at], region)
      and every other in 0..items.size {
        if taken != other and suits(items[other], region) { items[other].owned <= items[at].owned }
      }
  } else {
    every other in 0..items.size { taken == other or not suits(items[other], region) }
  }
}

spec fn Cell.is_right(self, items: [Item]) -> Bool {
  is_best(@first, items, @region, none) and is_best(@fallback, items, @region, @first)
}

pub type Sheet {
  pub readonly items: List<Item>,
  pub readonly rows: Axis,
  pub readonly columns: Axis,
  pub readonly cells: List<List<Cell>>,
}
  claim @cells.size == @rows.bands.size
  claim every row in @cells { row.size == @columns.bands.size }
  claim every r, row in @cells {
    every c, cell in row {
      cell.region == Region { row: @rows.bands[r], column: @columns.bands[c] }
    }
  }

  claim every row in @cells {
    every cell in row { cell.is_right(@items) }
  }

// Prefers the size that's likeliest to be on the rack, and of those the best centered.
fn choose(items: [Item], region: Region, taken: Size?) -> Size? {
  claim is_best(result, items, region, taken)

  var suitable = List<Size>()
  for at, item in items {
    invariant every each in suitable { each < at and taken != each and suits(items[each], region) }
    invariant every each in 0..at {
      if taken != each and suits(items[each], region) { suitable.has(each) }
    }

    if taken != at and item.is_in_stock() and item.fit.covers(region) { suitable.push(at) }
  }

  most_owned = try suitable.map(at => items[at].owned).max()
  rivals = suitable.filter(at => items[at].owned == most_owned)
  rivals[try centering.best(rivals.map(at => items[at].fit), region)]
}

fn fill(items: [Item], region: Region) -> Cell {
  claim result.region == region and result.is_right(items)

  first = choose(items, region, none)
  Cell { region, first, fallback: choose(items, region, first) }
}

pub fn Sheet.new(items: [Item], rows: Axis, columns: Axis) -> Sheet {
  claim result.items == items and result.rows == rows and result.columns == columns

  cells = rows.bands.map(row => columns.bands.map(column => fill(items, Region { row, column })))
  Sheet { items, rows, columns, cells }
}

// The harm to rule out: staff find a customer's row and column by their printed headings, and fetch
// gear that doesn't fit, that the shop doesn't have, or that they've just found to be out.
pub proof fn staff_can_trust_it(sheet: Sheet, r: Size, c: Size, customer: Person) {
  require r < sheet.rows.bands.size and c < sheet.columns.bands.size
  require wording.names(sheet.rows.scale, sheet.rows.headings()[r], customer.row)
  require wording.names(sheet.columns.scale, sheet.columns.headings()[c], customer.column)

  spec cell = sheet.cells[r][c]
  claim every choice in [cell.first, cell.fallback] {
    if choice is some(at) {
      sheet.items[at].fit.has(customer) and sheet.items[at].owned >= 1
    }
  }

  claim if cell.fallback is not none { cell.first is not none and cell.first != cell.fallback }
}
