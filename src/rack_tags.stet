// A tag for each size's place on the rack, in the same words and color as the charts.
import markup
import ./page
import ./region { Span }
import ./scale { System }
import ./stock { Gear, Item, Measurement }
import ./wording

// The range is rounded inward, so that a tag never promises more than the maker does.
fn range_text(measurement: Measurement, span: Span, system: System) -> Text {
  spec printed_in = measurement.scale(system)

  // The words name nobody outside the maker's range, and give up less than a tenth at each end.
  claim result == "Ask"
    or (wording.reading(printed_in, result) is some(said)
      and not said.low.is_rounded
      and not said.high.is_rounded
      and span.low <= said.low.amount < span.low + printed_in.tenth
      and span.high - printed_in.tenth < said.high.amount <= span.high)
  claim if span.high - span.low >= printed_in.tenth {
    wording.reading(printed_in, result) is not none
  }

  scale = measurement.scale(system)
  inner = scale.rounded_inward(span) else return "Ask"
  scale.describe(inner)
}

fn range_row(measurement: Measurement, span: Span) -> Html {
  metric = range_text(measurement, span, :metric)
  customary = range_text(measurement, span, :customary)
  "<tr><th>{measurement.name}</th><td>{metric}</td><td>{customary}</td></tr>"
}

// A tag gets cut out of its page, so it carries the edition code itself.
fn tag(gear: Gear, item: Item, tint: Str, edition: Str) -> Html {
  """
    <div class="tag">
    <div class="name {tint}">{item.model_name()} <b>{item.size}</b></div>
    <table>{range_row(gear.row, item.fit.row)}{range_row(gear.column, item.fit.column)}</table>
    <p>{gear.name} · {item.owned} owned</p>
    <p class="edition">Edition {edition}</p>
    </div>

    """
}

pub fn section(gear: Gear, edition: Str) -> Html {
  tints = page.tints(gear.items)
  var tags = List<Html>()
  for at, item in gear.items {
    if item.is_in_stock() { tags.push(tag(gear, item, tints[at], edition)) }
  }

  if tags.is_empty() { tags.push("<p>None in stock.</p>") }
  "<h1>{gear.name} <small>Rack tags</small></h1>\n{tags}"
}
