// The lines that a run prints for the manager.
import ./chart { Chart }
import ./coverage { Loss }
import ./gaps
import ./scale { System }
import ./sheet { Sheet }
import ./stock { Gear }

fn shape(sheet: Sheet) -> Text {
  rows = sheet.rows.bands.size.with_noun("row", "rows")
  "{rows} by {sheet.columns.bands.size.with_noun("column", "columns")}"
}

// Returns a line for the chart, and one for each of its sheets if it has several.
pub fn chart_lines(gear: Gear, system: System, chart: Chart?, losses: [Loss]) -> List<Text> {
  label = "{gear.name}, {system.name}"
  percent = coverage.percent_covered(chart, losses) else return ["{label}: none in stock"]
  shown = chart else return ["{label}: every size's range is too narrow to chart"]
  var covered = "covering {percent}% of what the stock fits"
  left_off = coverage.left_off(gear.items, chart).size
  if left_off > 0 {
    covered += ", leaving off {left_off.with_noun("size", "sizes")}"
  }

  if shown.sheets is [only] { return ["{label}: {shape(only)}, {covered}"] }

  var lines: List<Text> = ["{label}: {shown.sheets.size} sheets, {covered}"]
  for at, title in shown.titles() {
    lines.push("  Sheet {at + 1}, {gear.row.name} {title}: {shape(shown.sheets[at])}")
  }

  lines
}

// Returns a line for each size that's on several rows, so that a row pasted twice gets noticed.
fn added_up(gear: Gear) -> List<Text> {
  gear.items.filter(item => item.purchase_count > 1).map(item => {
    rows = item.purchase_count.with_commas()
    "{gear.name}: {item.name()} is on {rows} rows, {item.owned.with_commas()} owned in all"
  })
}

fn gap_hint(gear: Gear) -> Text? {
  if not gaps.would_widen_stock(gear) { return none }
  "{gear.name}: some sizes leave gaps between whole numbers; see --close-gaps"
}

// Returns what's worth noticing in the stock as it was written.
pub fn stock_lines(stock: [Gear], close_gaps: Bool) -> List<Text> {
  totals = stock.flat_map(gear => added_up(gear))
  if close_gaps { totals } else { totals + stock.filter_map(gear => gap_hint(gear)) }
}
