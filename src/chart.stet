// One kind of gear's chart in one system, on sheets that divide up the rows' measurement.
import ./axis { Axis, Lines }
import ./region { Amount, Span, unlimited }
import ./scale { Scale }
import ./sheet { Cell, Sheet }
import ./stock { Item }
import ./wording

// Where one sheet's lines go.
pub data Grid { rows: Lines, columns: Lines }

pub type Chart {
  pub readonly items: List<Item>,
  pub readonly row_scale: Scale,
  pub readonly sheets: List<Sheet>,
  pub readonly cells: List<List<Cell>>,  // The rows of all the sheets, from the top down.
}
  claim @sheets.size >= 1
  claim every sheet in @sheets { sheet.items == @items and sheet.rows.scale == @row_scale }
  claim @cells == @sheets.flat_map(sheet => sheet.cells)

  // Each sheet's rows end before any later one's begin.
  claim every later in 0..@sheets.size {
    every earlier in 0..later { @sheets[earlier].rows.high() < @sheets[later].rows.low() }
  }

  // A last band includes its end, unless it's a row that reaches the next sheet.
  claim every sheet in @sheets { sheet.columns.high() % sheet.columns.scale.step == 0 }
  claim every at, sheet in @sheets {
    sheet.rows.high() % @row_scale.step == 0
      or (at + 1 < @sheets.size and sheet.rows.high() + 1 == @sheets[at + 1].rows.low())
  }

fn reaches_next(grids: [Grid], at: Size) -> Bool {
  at + 1 < grids.size and grids[at].bottom() == grids[at + 1].top()
}

pub fn Chart.new(items: [Item], row_scale: Scale, column_scale: Scale, grids: [Grid]) -> Chart {
  require not grids.is_empty()
  require every later in 0..grids.size {
    every earlier in 0..later { grids[earlier].bottom() <= grids[later].top() }
  }

  claim result.items == items and result.row_scale == row_scale and result.sheets.size == grids.size
  claim every at, sheet in result.sheets {
    sheet.rows.bands.size == grids[at].rows.size - 1
      and sheet.columns.bands.size == grids[at].columns.size - 1
      and sheet.columns.scale == column_scale
  }

  var sheets = List<Sheet>()
  for at, grid in grids {
    invariant sheets.size == at
    invariant every done, sheet in sheets {
      sheet.rows.low() == grids[done].top() * row_scale.step
        and sheet.rows.high()
          == grids[done].bottom() * row_scale.step - if reaches_next(grids, done) { 1 } else { 0 }
    }

    rows = Axis(row_scale, grid.rows, ends_under: reaches_next(grids, at))
    sheets.push(Sheet(items, rows, Axis(column_scale, grid.columns)))
  }

  Chart { items, row_scale, sheets, cells: sheets.flat_map(sheet => sheet.cells) }
}

pub fn Grid.top(self) -> Size { @rows[0] }

pub fn Grid.bottom(self) -> Size { @rows[@rows.size - 1] }

// Whom a sheet is for. The first has no lower limit, and the last no upper.
fn Chart.share(self, at: Size) -> Span {
  require at < @sheets.size

  Span {
    low: if at == 0 { 0 } else { @sheets[at].rows.low() },
    high: if at + 1 == @sheets.size { unlimited } else { @sheets[at + 1].rows.low() - 1 },
  }
}

// Says whom each sheet is for, as in "45 to under 50 cm".
pub fn Chart.titles(self) -> List<Text> {
  // As it's printed, a title names everyone from its sheet's first row to just under the next's.
  claim result.size == @sheets.size
  claim every at, title in result {
    every amount: Amount {
      wording.names(@row_scale, title, amount)
        == ((at == 0 or @sheets[at].rows.low() <= amount)
          and (at + 1 == @sheets.size or amount < @sheets[at + 1].rows.low()))
    }
  }

  List.filled_by(@sheets.size, at => @row_scale.describe(@share(at)))
}

// The harm to rule out: staff find no sheet whose title could mean the customer, or find two, or
// pick the right one while the customer's row is on another.
pub proof fn one_sheet_each(chart: Chart, amount: Amount) {
  spec titles = chart.titles()
  claim any title in titles { wording.names(chart.row_scale, title, amount) }
  claim every i, title in titles {
    every j, other in titles {
      if wording.names(chart.row_scale, title, amount)
          and wording.names(chart.row_scale, other, amount) {
        i == j
      }
    }
  }

  claim every at, sheet in chart.sheets {
    every heading in sheet.rows.headings() {
      if wording.names(chart.row_scale, heading, amount) {
        wording.names(chart.row_scale, titles[at], amount)
      }
    }
  }

  prove every later in 0..chart.sheets.size {
    every earlier in 0..later {
      chart.sheets[earlier].rows.low() < chart.sheets[later].rows.low()
    }
  }

  spec own = chart.sheets.find_last_where(sheet => sheet.rows.low() <= amount) else 0
  prove wording.names(chart.row_scale, titles[own], amount)
}
