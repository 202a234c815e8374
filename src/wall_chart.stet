// The sheets that hang at the counter.
import markup
import ./chart { Chart }
import ./page
import ./scale { System }
import ./sheet { Cell, Sheet }
import ./stock { Gear, Item }

fn named(item: Item) -> Html { "{item.model_name()} <b>{item.size}</b>" }

fn cell_html(cell: Cell, items: [Item], tints: [Text]) -> Html {
  first = cell.first else return "<td class='empty'>Ask</td>"
  fallback: Html = match cell.fallback {
    some(at) => "<div class='fallback'>or {named(items[at])}</div>"
    none => ""
  }

  "<td class='{tints[first]}'><div class='first'>{named(items[first])}</div>{fallback}</td>"
}

fn grid(gear: Gear, sheet: Sheet) -> Html {
  tints = page.tints(sheet.items)
  headings: List<Html> = sheet.columns.headings().map(heading => "<th scope='col'>{heading}</th>")
  var rows = List<Html>()
  for at, heading in sheet.rows.headings() {
    cells = sheet.cells[at].map(cell => cell_html(cell, sheet.items, tints))
    rows.push("<tr><th scope='row'>{heading}</th>{cells}</tr>\n")
  }

  """
    <table class="chart">
    <thead><tr><th>{gear.column.name} →<br>{gear.row.name} ↓</th>{headings}</tr></thead>
    <tbody>
    {rows}</tbody>
    </table>
    <p>Fetch the first size in the customer's box. If it's out, fetch the one after “or”.
    If the box says Ask, or the customer is off the chart, ask the manager.</p>
    """
}

// Returns a section for each sheet, or one that says that there's no chart.
pub fn sections(gear: Gear, system: System, chart: Chart?) -> List<Html> {
  name: Html = "{gear.name} <small>{system.title}</small>"
  shown = chart
    else return ["<h1>{name}</h1>\n<p>Nothing in stock can go on this chart. Ask the manager.</p>"]

  if shown.sheets is [only] { return ["<h1>{name}</h1>\n{grid(gear, only)}"] }
  whom = shown.titles().map(title => "{gear.row.name} {title}")
  var printed = List<Html>()
  for at, sheet in shown.sheets {
    var others = List.filled_by(whom.size, other => "Sheet {other + 1}: {whom[other]}")
    _ = others.remove(at)
    printed.push("""
      <h1>{name}<br>Sheet {at + 1} of {whom.size}: {whom[at]}</h1>
      <p>{others.join(" · ")}</p>
      {grid(gear, sheet)}
      """)
  }

  printed
}
