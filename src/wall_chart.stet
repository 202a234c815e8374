// The sheet that hangs at the counter.
import markup
import ./sheet { Cell, Sheet }
import ./page
import ./scale { System }
import ./stock { Gear, Item }

fn named(item: Item) -> Html { "{item.model_name()} <b>{item.size}</b>" }

fn cell_html(cell: Cell, items: [Item], tints: [Text]) -> Html {
  first = cell.first else return "<td class='empty'>Ask</td>"
  fallback: Html = match cell.fallback {
    some(at) => "<div class='fallback'>or {named(items[at])}</div>"
    none => ""
  }

  "<td class='{tints[first]}'><div class='first'>{named(items[first])}</div>{fallback}</td>"
}

fn grid(gear: Gear, chart: Sheet) -> Html {
  tints = page.tints(chart.items)
  headings: List<Html> = chart.columns.headings().map(heading => "<th scope='col'>{heading}</th>")
  var rows = List<Html>()
  for at, heading in chart.rows.headings() {
    cells = chart.cells[at].map(cell => cell_html(cell, chart.items, tints))
    rows.push("<tr><th scope='row'>{heading}</th>{cells}</tr>\n")
  }

  """
    <table class="chart">
    <thead><tr><th>{gear.column.name} →<br>{gear.row.name} ↓</th>{headings}</tr></thead>
    <tbody>
    {rows}</tbody>
    </table>
    <p>Fetch the first size in the customer's box. If it's out, fetch the one after “or”.
    If the box says Ask, or the customer is off the chart, ask the manager.</p>
    """
}

pub fn sheet(gear: Gear, system: System, chart: Sheet?) -> Html {
  body: Html = match chart {
    some(shown) => grid(gear, shown)
    none => "<p>Nothing in stock can go on this chart. Ask the manager.</p>"
  }

  "<h1>{gear.name} <small>{system.title}</small></h1>\n{body}"
}
