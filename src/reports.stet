// The manager's lists.
import markup
import ./chart { Chart }
import ./coverage { Loss }
import ./coverage_map
import ./region { Region }
import ./scale { System }
import ./sheet { Cell }
import ./stock { Gear, Item }

const rounding_note: Html = """
  <p>A number marked ≈ is rounded outward, so that nobody is left off the list.
  For someone right at that number, check the rack tags.</p>

  """

fn people(gear: Gear, system: System, region: Region) -> Html {
  row = gear.row.scale(system).describe(region.row)
  column = gear.column.scale(system).describe(region.column)
  "<td>{row}</td><td>{column}</td>"
}

fn listing(headings: [Str], rows: [Html]) -> Html {
  if rows.is_empty() { return "<p>None.</p>\n" }
  head: List<Html> = headings.map(heading => "<th>{heading}</th>")
  body: List<Html> = rows.map(row => "<tr>{row}</tr>\n")
  "<table class='list'>\n<thead><tr>{head}</tr></thead>\n<tbody>\n{body}</tbody>\n</table>\n"
}

fn size_listing(items: [Item]) -> Html {
  listing(["Size", "Owned"], items.map(item => "<td>{item.name()}</td><td>{item.owned}</td>"))
}

pub fn nothing_fits_section(gear: Gear) -> Html {
  rows: List<Html> = coverage.nothing_fits(gear.items)
    .map(region => "{people(gear, :metric, region)}{people(gear, :customary, region)}")
  """
    <h1>{gear.name} <small>People nothing fits</small></h1>
    <p>No size in stock fits these people. Each line is given in both systems.</p>
    {listing([gear.row.name, gear.column.name, gear.row.name, gear.column.name], rows)}{rounding_note}
    <h2>Sizes that weren't counted, since none are owned</h2>
    {size_listing(gear.items.filter(item => not item.is_in_stock()))}
    """
}

fn lost_listing(gear: Gear, system: System, losses: [Loss]) -> Html {
  rows: List<Html> = losses
    .sorted_by(loss => (loss.region.row.low, loss.region.column.low))
    .map(loss => "{people(gear, system, loss.region)}<td>{gear.items[loss.item].name()}</td>")
  listing([gear.row.name, gear.column.name, "A size that fits"], rows)
}

fn fallback_listing(gear: Gear, system: System, cells: [Cell]) -> Html {
  var rows = List<Html>()
  for cell in cells {
    names = coverage.partial_fallbacks(gear.items, cell).map(at => gear.items[at].name())
    if names.size > 0 {
      rows.push("{people(gear, system, cell.region)}<td>{names.join("; ")}</td>")
    }
  }

  listing([gear.row.name, gear.column.name, "Sizes that fit part of the box"], rows)
}

pub fn lost_coverage_section(gear: Gear, system: System, chart: Chart?, losses: [Loss]) -> Html {
  overview = match coverage.percent_covered(chart, losses) {
    some(percent) => "The chart covers {percent}% of the measurements that the stock fits."
    none => "Nothing is in stock."
  }

  """
    <h1>{gear.name} <small>Lost coverage, {system.title} chart</small></h1>
    <p>{overview}</p>
    {coverage_map.draw(gear, system, coverage.offered(chart), losses.map(loss => loss.region))}
    <h2>People the stock fits, but the chart offers nothing</h2>
    {lost_listing(gear, system, losses)}{rounding_note}
    <h2>Boxes with no fallback, though some of their people could have one</h2>
    {fallback_listing(gear, system, coverage.all_cells(chart))}
    <h2>Sizes in stock that aren't on the chart</h2>
    {size_listing(coverage.left_off(gear.items, chart))}
    """
}
