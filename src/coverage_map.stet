// Draws a chart to scale, so that the manager can tell a large loss from a sliver.
import markup
import ./region { Amount, Region, Span }
import ./scale { System }
import ./stock { Gear }

const width = 480.0
const height = 280.0
const offered_color = "#a5d6a7"
const lost_color = "#e65100"
const unfitted_color = "#eceff1"

fn bounds(spans: [Span]) -> Span? {
  Span { low: try spans.map(span => span.low).min(), high: try spans.map(span => span.high).max() }
}

fn scaled(amount: Amount, frame: Span, size: F64) -> Text {
  (F64(amount) / F64(frame.high - frame.low + 1) * size).to_fixed(1)
}

fn rectangle(region: Region, frame: Region, color: Str) -> Html {
  x = scaled(region.column.low - frame.column.low, frame.column, width)
  y = scaled(region.row.low - frame.row.low, frame.row, height)
  across = scaled(region.column.high - region.column.low, frame.column, width)
  down = scaled(region.row.high - region.row.low, frame.row, height)
  "<rect x='{x}' y='{y}' width='{across}' height='{down}' fill='{color}'/>\n"
}

// Rows run down and columns run across, as on the chart.
pub fn draw(gear: Gear, system: System, offered: [Region], lost: [Region]) -> Html {
  shown = offered + lost
  frame = Region {
    row: bounds(shown.map(region => region.row)) else return "",
    column: bounds(shown.map(region => region.column)) else return "",
  }

  boxes = offered.map(region => rectangle(region, frame, offered_color))
  losses = lost.map(region => rectangle(region, frame, lost_color))
  """
    <svg width="{width}" height="{height}" role="img" aria-label="The chart, drawn to scale">
    {rectangle(frame, frame, unfitted_color)}<g stroke="#fff">{boxes}</g>{losses}</svg>
    <p>Green is on the chart, orange is lost, and nothing fits in the gray.<br>
    Top to bottom: {gear.row.name}, {gear.row.scale(system).describe(frame.row)}.
    Left to right: {gear.column.name}, {gear.column.scale(system).describe(frame.column)}.</p>
    """
}
