// Turns the stock into the files to print, and a summary for the terminal.
import markup
import ./chart { Chart }
import ./coverage { Loss }
import ./layout { Limits }
import ./page
import ./rack_tags
import ./scale { System }
import ./stock { Gear }
import ./wall_chart

pub data File { name: Text, contents: Html }
pub data Printout { files: List<File>, summary: List<Text> }

fn summary(gear: Gear, system: System, chart: Chart?, losses: [Loss]) -> Text {
  label = "{gear.name}, {system.name}"
  percent = coverage.percent_covered(chart, losses) else return "{label}: none in stock"
  shown = chart else return "{label}: every size's range is too narrow to chart"
  rows = shown.rows.bands.size.with_noun("row", "rows")
  columns = shown.columns.bands.size.with_noun("column", "columns")
  "{label}: {rows} by {columns}, covering {percent}% of what the stock fits"
}

pub fn make(stock: [Gear], limits: Limits, edition: Str) -> Printout {
  var files = List<File>(), lines = List<Text>()
  for system in System.all {
    var sheets = List<Html>()
    for gear in stock {
      chart = layout.plan(gear, system, limits)
      losses = coverage.lost(gear.items, chart)
      sheets.push(wall_chart.sheet(gear, system, chart))
      lines.push(summary(gear, system, chart, losses))
    }

    contents = page.document("{system.title} fitting charts", edition, sheets)
    files.push(File { name: "charts-{system.name}.html", contents })
  }

  tags = stock.map(gear => rack_tags.sheet(gear))
  files.push(File { name: "rack-tags.html", contents: page.document("Rack tags", edition, tags) })
  Printout { files, summary: lines }
}
