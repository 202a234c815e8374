// One kind of gear's chart in one system, on sheets that divide up the rows' measurement.
import ./axis { Axis, Lines }
import ./region { Span, unlimited }
import ./scale { Scale }
import ./sheet { Cell, Sheet }
import ./stock { Item }

// Where one sheet's lines go.
pub data Grid { rows: Lines, columns: Lines }

pub type Chart {
  pub readonly items: List<Item>,
  pub readonly row_scale: Scale,
  pub readonly sheets: List<Sheet>,
  pub readonly cells: List<List<Cell>>,  // The rows of all the sheets, from the top down.
}
  claim @sheets.size >= 1
  claim every sheet in @sheets { sheet.items == @items and sheet.rows.scale == @row_scale }
  claim @cells == @sheets.flat_map(sheet => sheet.cells)

  // Each sheet's rows end before any later one's begin.
  claim every later in 0..@sheets.size {
    every earlier in 0..later { @sheets[earlier].rows.high() < @sheets[later].rows.low() }
  }

pub fn Chart.new(items: [Item], row_scale: Scale, column_scale: Scale, grids: [Grid]) -> Chart {
  require not grids.is_empty()
  require every later in 1..grids.size { grids[later - 1].bottom() <= grids[later].top() }

  var sheets = List<Sheet>()
  for at, grid in grids {
    reaches_next = at + 1 < grids.size and grids[at + 1].top() == grid.bottom()
    rows = Axis(row_scale, grid.rows, ends_under: reaches_next)
    sheets.push(Sheet(items, rows, Axis(column_scale, grid.columns)))
  }

  Chart { items, row_scale, sheets, cells: sheets.flat_map(sheet => sheet.cells) }
}

pub fn Grid.top(self) -> Size { @rows[0] }

pub fn Grid.bottom(self) -> Size { @rows[@rows.size - 1] }

// Whom a sheet is for. The first has no lower limit, and the last no upper.
fn Chart.share(self, at: Size) -> Span {
  require at < @sheets.size

  Span {
    low: if at == 0 { 0 } else { @sheets[at].rows.low() },
    high: if at + 1 == @sheets.size { unlimited } else { @sheets[at + 1].rows.low() - 1 },
  }
}

// Says whom each sheet is for, as in "45 to under 50 cm".
pub fn Chart.titles(self) -> List<Text> {
  List.filled_by(@sheets.size, at => @row_scale.describe(@share(at)))
}
