// One grid of a chart. Wherever the lines were put, nothing gets in a cell unless it fits.
import big
import ./axis { Axis }
import ./region { Person, Region, Span }
import ./stock { Item }
import ./wording

// `first` and `fallback` are positions in the sheet's items.
pub data Cell { region: Region, first: Size?, fallback: Size? }

// The shop owns this size, and it fits every single person in the region.
spec fn suits(item: Item, region: Region) -> Bool {
  item.owned > 0 and every person: Person {
    if region.has(person) { item.fit.has(person) }
  }
}

// Of the sizes that suit the region, other than `taken`, the choice is one that the shop owns most
// of. There's no choice only if there's no such size.
spec fn is_best(choice: Size?, items: [Item], region: Region, taken: Size?) -> Bool {
  if choice is some(at) {
    at < items.size
      and choice != taken
      and suits(items[at], region)
      and every other in 0..items.size {
        if taken != other and suits(items[other], region) { items[other].owned <= items[at].owned }
      }
  } else {
    every other in 0..items.size { taken == other or not suits(items[other], region) }
  }
}

spec fn Cell.is_right(self, items: [Item]) -> Bool {
  is_best(@first, items, @region, none) and is_best(@fallback, items, @region, @first)
}

pub type Sheet {
  pub readonly items: List<Item>,
  pub readonly rows: Axis,
  pub readonly columns: Axis,
  pub readonly cells: List<List<Cell>>,
}
  claim @cells.size == @rows.bands.size
  claim every row in @cells { row.size == @columns.bands.size }
  claim every r, row in @cells {
    every c, cell in row {
      cell.region == Region { row: @rows.bands[r], column: @columns.bands[c] }
    }
  }

  claim every row in @cells {
    every cell in row { cell.is_right(@items) }
  }

// How far the middle of the band is from the middle of the maker's range, in thousandths of it.
fn off_center(fit: Span, band: Span) -> i128 {
  i128((band.low + band.high - fit.low - fit.high).abs()) * 500 / (fit.high - fit.low + 1)
}

// The same exactly, as a numerator and a denominator. A band that ends under a line counts as
// reaching it, and lines are on even amounts, so either way its middle is whole.
fn exactly_off_center(fit: Span, band: Span) -> (i128, i128) {
  middle = (band.low + band.high + 1) / 2
  ((2 * middle - fit.low - fit.high).abs(), 2 * (fit.high - fit.low))
}

// Adds that up for both measurements.
fn total_off_center(fit: Region, region: Region) -> (big.Integer, big.Integer) {
  (down, height) = exactly_off_center(fit.row, region.row)
  (across, width) = exactly_off_center(fit.column, region.column)
  (big.Integer.from_i128(down * width + across * height), big.Integer.from_i128(height * width))
}

fn are_tied(item: Item, other: Item, region: Region) -> Bool {
  if item.owned != other.owned { return false }
  (off, out_of) = total_off_center(item.fit, region)
  (other_off, other_out_of) = total_off_center(other.fit, region)
  off.mul(other_out_of) == other_off.mul(out_of)
}

// Prefers the size that's likeliest to be on the rack, then the closest fit, then the earliest.
fn choose(items: [Item], region: Region, taken: Size?) -> Size? {
  claim is_best(result, items, region, taken)

  var suitable = List<Size>()
  for at, item in items {
    invariant every each in suitable { each < at and taken != each and suits(items[each], region) }
    invariant every each in 0..at {
      if taken != each and suits(items[each], region) { suitable.has(each) }
    }

    if taken != at and item.is_in_stock() and item.fit.covers(region) { suitable.push(at) }
  }

  best = try suitable.min_by(at => {
    fit = items[at].fit
    (-items[at].owned, off_center(fit.row, region.row) + off_center(fit.column, region.column))
  })

  // Rounding can put a size ahead of an earlier one that it's exactly tied with.
  suitable.first_where(at => at == best or are_tied(items[at], items[best], region))
}

fn fill(items: [Item], region: Region) -> Cell {
  claim result.region == region and result.is_right(items)

  first = choose(items, region, none)
  Cell { region, first, fallback: choose(items, region, first) }
}

pub fn Sheet.new(items: [Item], rows: Axis, columns: Axis) -> Sheet {
  claim result.items == items and result.rows == rows and result.columns == columns

  cells = rows.bands.map(row => columns.bands.map(column => fill(items, Region { row, column })))
  Sheet { items, rows, columns, cells }
}

// The harm to rule out: staff find a customer's row and column by their printed headings, and fetch
// gear that doesn't fit, that the shop doesn't have, or that they've just found to be out.
pub proof fn staff_can_trust_it(sheet: Sheet, r: Size, c: Size, customer: Person) {
  require r < sheet.rows.bands.size and c < sheet.columns.bands.size
  require wording.names(sheet.rows.scale, sheet.rows.headings()[r], customer.row)
  require wording.names(sheet.columns.scale, sheet.columns.headings()[c], customer.column)

  spec cell = sheet.cells[r][c]
  claim every choice in [cell.first, cell.fallback] {
    if choice is some(at) {
      sheet.items[at].fit.has(customer) and sheet.items[at].owned >= 1
    }
  }

  claim if cell.fallback is not none { cell.first is not none and cell.first != cell.fallback }
}
