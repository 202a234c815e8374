// Turns the stock into the files to print, and a summary for the terminal.
import markup
import ./chart { Chart }
import ./coverage { Loss }
import ./gaps
import ./options { Options }
import ./page
import ./rack_tags
import ./reports
import ./scale { System }
import ./sheet { Sheet }
import ./planner
import ./stock { Gear }
import ./wall_chart

pub data File { name: Text, contents: Html }
pub data Printout { files: List<File>, summary: List<Text> }

fn shape(sheet: Sheet) -> Text {
  rows = sheet.rows.bands.size.with_noun("row", "rows")
  "{rows} by {sheet.columns.bands.size.with_noun("column", "columns")}"
}

// Returns a line for the chart, and one for each of its sheets if it has several.
fn summary(gear: Gear, system: System, chart: Chart?, losses: [Loss]) -> List<Text> {
  label = "{gear.name}, {system.name}"
  percent = coverage.percent_covered(chart, losses) else return ["{label}: none in stock"]
  shown = chart else return ["{label}: every size's range is too narrow to chart"]
  var covered = "covering {percent}% of what the stock fits"
  left_off = coverage.left_off(gear.items, chart).size
  if left_off > 0 {
    covered += ", leaving off {left_off.with_noun("size", "sizes")}"
  }

  if shown.sheets is [only] { return ["{label}: {shape(only)}, {covered}"] }

  var lines: List<Text> = ["{label}: {shown.sheets.size} sheets, {covered}"]
  for at, title in shown.titles() {
    lines.push("  Sheet {at + 1}, {gear.row.name} {title}: {shape(shown.sheets[at])}")
  }

  lines
}

// Returns a line for each size that's on several rows, so that a row pasted twice gets noticed.
fn added_up(gear: Gear) -> List<Text> {
  gear.items.filter(item => item.purchase_count > 1).map(item => {
    rows = item.purchase_count.with_commas()
    "{gear.name}: {item.name()} is on {rows} rows, {item.owned.with_commas()} owned in all"
  })
}

fn file(name: Str, title: Str, edition: Str, sections: [Html]) -> File {
  File { name: "{name}.html", contents: page.document(title, edition, sections) }
}

spec fn is_charted(gear: Gear, stock: [Gear], options: Options) -> Bool {
  any written in stock {
    gear == if options.close_gaps { gaps.close(written) } else { written }
  }
}

pub fn make(stock: [Gear], options: Options, edition: Str) -> Printout {
  // The rack tags always get the makers' own ranges.
  claim before rack_tags.section(gear, _) { stock.has(gear) }

  // The charts and the lists get the closed ranges with the option, and the makers' own without it.
  claim before planner.plan(gear, _, _, _) { is_charted(gear, stock, options) }
  claim before reports.nothing_fits_section(gear) { is_charted(gear, stock, options) }
  claim before reports.lost_coverage_section(gear, _, _, _) { is_charted(gear, stock, options) }
  claim before coverage.lost(items, _) {
    any gear: Gear { items == gear.items and is_charted(gear, stock, options) }
  }

  charted = stock.map(gear => if options.close_gaps { gaps.close(gear) } else { gear })
  var files = List<File>(), lost_sections = List<Html>(), lines = List<Text>()
  for system in System.all {
    var sections = List<Html>()
    for gear in charted {
      chart = planner.plan(gear, system, options.limits, options.most_sheets)
      losses = coverage.lost(gear.items, chart)
      sections.append(wall_chart.sections(gear, system, chart))
      lost_sections.push(reports.lost_coverage_section(gear, system, chart, losses))
      lines.append(summary(gear, system, chart, losses))
    }

    files.push(file("charts-{system.name}", "{system.title} fitting charts", edition, sections))
  }

  for gear in stock { lines.append(added_up(gear)) }
  for gear in stock {
    if not options.close_gaps and gaps.would_widen_stock(gear) {
      lines.push("{gear.name}: some sizes leave gaps between whole numbers; see --close-gaps")
    }
  }

  tag_sections = stock.map(gear => rack_tags.section(gear, edition))
  nothing_fits_sections = charted.map(gear => reports.nothing_fits_section(gear))
  files.push(file("rack-tags", "Rack tags", edition, tag_sections))
  files.push(file("nothing-fits", "People nothing fits", edition, nothing_fits_sections))
  files.push(file("lost-coverage", "Lost coverage", edition, lost_sections))
  Printout { files, summary: lines }
}
