// Reads one row of a stock file, by itself.
import ../keys { SizeKey }
import ../region { Region, Span }
import ../stock { Item, Measurement }
import ../units
import ./cells { Row }
import ./headings { FixedColumn, Headings }
import ./mistakes { Mistake }
import ./rules { column_at, count_of, makes_sense, written_count }

// What one row says. `down` is for its chart's rows, and `across` for its columns.
pub type Purchase {
  pub readonly line: Int,
  pub readonly gear: Text,
  pub readonly down: Measurement,
  pub readonly across: Measurement,
  pub readonly item: Item,
}
  claim makes_sense(@down) and makes_sense(@across)
  claim @item.purchase_count == 1

pub fn Purchase.mistake(self, message: Str) -> Mistake { Mistake { line: @line, message } }

fn required(row: Row, headings: Headings, column: FixedColumn) -> Text {
  claim if succeeds {
    column_at(column.name, headings.names) is some(at)
      and at < row.cells.size
      and result == row.cells[at]
  }

  at = headings.position(column)
  if at >= row.cells.size or row.cells[at].is_empty() {
    fail row.mistake("the {column.name} column is blank")
  }

  row.cells[at]
}

fn owned(row: Row, headings: Headings) -> Size {
  claim if succeeds {
    column_at("owned", headings.names) is some(at)
      and at < row.cells.size
      and row.cells[at].parse_digits(10) == result
  }

  text = required(row, headings, :owned)
  if text.parse_digits(10) is some(number) and Size.of(number) is some(count) { return count }
  fail row.mistake("owned is {text}, but has to be a whole number, 0 or more")
}

// A row fills in just the measurements that apply to it.
fn ranges(row: Row, headings: Headings) -> List<(Measurement, Span)> {
  claim if succeeds {
    every range in result { makes_sense(range.0) }
  }

  var filled = List<(Measurement, Span)>()
  for at, cell in row.cells {
    if cell.is_empty() { continue }
    (name, only) = match headings.column(at) {
      :fixed => continue
      :unnamed => fail row.mistake("{cell} is in a column that has no heading")
      :measurement(name, only) => (name, only)
    }

    range = units.parse_range(cell) catch e { fail row.mistake("{name} is {cell}: {e}") }
    if only is some(dimension) and dimension != range.dimension {
      fail row.mistake("{name} is {cell}, which is a {range.dimension.name}")
    }

    filled.push((Measurement { name, dimension: range.dimension }, range.span))
  }

  filled
}

// Fails with the row's first mistake.
pub fn Purchase.new(row: Row, headings: Headings) -> Purchase {
  claim if succeeds {
    every gear_key: Text, size: SizeKey {
      count_of(gear_key, size, result.gear, result.item)
        == written_count(gear_key, size, headings.names, row.cells)
    }
  }

  gear = required(row, headings, :gear)
  filled = ranges(row, headings)
  [(down, row_span), (across, column_span)] =
    filled else fail row.mistake("fill in exactly two measurements, not {filled.size}")
  item = Item {
    maker: required(row, headings, :maker),
    model: required(row, headings, :model),
    size: required(row, headings, :size),
    owned: owned(row, headings),
    fit: Region { row: row_span, column: column_span },
  }

  Purchase { line: row.line, gear, down, across, item }
}
