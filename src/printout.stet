// Turns the stock into the files to print, and a summary for the terminal.
import markup
import ./coverage
import ./gaps
import ./options { Options }
import ./page
import ./rack_tags
import ./reports
import ./scale { System }
import ./planner
import ./stock { Gear }
import ./summary
import ./wall_chart

pub data File { name: Text, contents: Html }
pub data Printout { files: List<File>, summary: List<Text> }

fn file(name: Str, title: Str, edition: Str, sections: [Html]) -> File {
  File { name: "{name}.html", contents: page.document(title, edition, sections) }
}

// What one chart adds to its system's page, to the page of lost coverage and to the summary.
data PrintedChart { wall: List<Html>, lost_coverage: Html, summary: List<Text> }

fn print_chart(gear: Gear, system: System, options: Options) -> PrintedChart {
  chart = planner.plan(gear, system, options.limits, options.most_sheets)
  losses = coverage.lost(gear.items, chart)
  PrintedChart {
    wall: wall_chart.sections(gear, system, chart),
    lost_coverage: reports.lost_coverage_section(gear, system, chart, losses),
    summary: summary.chart_lines(gear, system, chart, losses),
  }
}

fn charts_file(system: System, charts: [PrintedChart], edition: Str) -> File {
  sections = charts.flat_map(chart => chart.wall)
  file("charts-{system.name}", "{system.title} fitting charts", edition, sections)
}

fn rack_tags_file(stock: [Gear], edition: Str) -> File {
  file("rack-tags", "Rack tags", edition, stock.map(gear => rack_tags.section(gear, edition)))
}

fn nothing_fits_file(stock: [Gear], edition: Str) -> File {
  sections = stock.map(gear => reports.nothing_fits_section(gear))
  file("nothing-fits", "People nothing fits", edition, sections)
}

fn lost_coverage_file(charts: [PrintedChart], edition: Str) -> File {
  file("lost-coverage", "Lost coverage", edition, charts.map(chart => chart.lost_coverage))
}

spec fn is_charted(gear: Gear, stock: [Gear], options: Options) -> Bool {
  any written in stock {
    gear == if options.close_gaps { gaps.close(written) } else { written }
  }
}

pub fn make(stock: [Gear], options: Options, edition: Str) -> Printout {
  // The rack tags always get the makers' own ranges.
  claim before rack_tags.section(gear, _) { stock.has(gear) }

  // The charts and the lists get the closed ranges with the option, and the makers' own without it.
  claim before planner.plan(gear, _, _, _) { is_charted(gear, stock, options) }
  claim before reports.nothing_fits_section(gear) { is_charted(gear, stock, options) }
  claim before reports.lost_coverage_section(gear, _, _, _) { is_charted(gear, stock, options) }
  claim before coverage.lost(items, _) {
    any gear: Gear { items == gear.items and is_charted(gear, stock, options) }
  }

  charted = stock.map(gear => if options.close_gaps { gaps.close(gear) } else { gear })
  metric = charted.map(gear => print_chart(gear, :metric, options))
  customary = charted.map(gear => print_chart(gear, :customary, options))
  charts = metric + customary
  Printout {
    files: [
      charts_file(:metric, metric, edition),
      charts_file(:customary, customary, edition),
      rack_tags_file(stock, edition),
      nothing_fits_file(charted, edition),
      lost_coverage_file(charts, edition),
    ],
    summary: charts.flat_map(chart => chart.summary)
      + summary.stock_lines(stock, options.close_gaps),
  }
}
