// A tag for each size's place on the rack, in the same words and color as the charts.
import markup
import ./page
import ./region { Span }
import ./scale { System }
import ./stock { Gear, Item, Measurement }

// The range is rounded inward, so that a tag never promises more than the maker does.
fn range_text(measurement: Measurement, span: Span, system: System) -> Text {
  scale = measurement.scale(system)
  inner = scale.rounded_inward(span) else return "Ask"
  scale.describe(inner)
}

fn range_row(measurement: Measurement, span: Span) -> Html {
  metric = range_text(measurement, span, :metric)
  customary = range_text(measurement, span, :customary)
  "<tr><th>{measurement.name}</th><td>{metric}</td><td>{customary}</td></tr>"
}

fn tag(gear: Gear, item: Item, tint: Str) -> Html {
  """
    <div class="tag">
    <div class="name {tint}">{item.model_name()} <b>{item.size}</b></div>
    <table>{range_row(gear.row, item.fit.row)}{range_row(gear.column, item.fit.column)}</table>
    <p>{gear.name} · {item.owned} owned</p>
    </div>

    """
}

pub fn sheet(gear: Gear) -> Html {
  tints = page.tints(gear.items)
  var tags = List<Html>()
  for at, item in gear.items {
    if item.is_in_stock() { tags.push(tag(gear, item, tints[at])) }
  }

  if tags.is_empty() { tags.push("<p>None in stock.</p>") }
  "<h1>{gear.name} <small>Rack tags</small></h1>\n{tags}"
}
