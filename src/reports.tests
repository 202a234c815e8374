import html
import ./samples { item, metric_chart, wetsuits }

// Returns each heading, each table row and each "None." as plain text.
fn outline(section: Html) -> List<Text> {
  section.text().lines().filter_map(line => {
    if line == "<p>None.</p>" { return "None." }
    if line.starts_with("<h2>") { return "--" }
    cells = try line.strip_prefix("<tr><td>")
    html.unescape(cells.trim_suffix("</td></tr>").replace("</td><td>", " | "))
  })
}

test "the people nothing fits are listed in both systems" {
  gear = wetsuits([item("M", 1, "70-75 in", "68-77 kg"), item("L", 0, "75-80 in", "77-90 kg")])
  expect outline(nothing_fits_section(gear)) == [
    `under 177.8 cm | any | under 5'10" | any`,
    `177.8 to 190.5 cm | under 68 kg | 5'10" to 6'3" | up to ≈150 lb`,
    `177.8 to 190.5 cm | over 77 kg | 5'10" to 6'3" | ≈169.7 lb or more`,
    `over 190.5 cm | any | over 6'3" | any`,
    "--",
    "Tidewell Breaker L | 0",
  ]
}

fn lost_section(items: [Item]) -> Html {
  chart = metric_chart(items, [([170, 180], [60, 70])])
  lost_coverage_section(wetsuits(items), :metric, chart, coverage.lost(items, chart))
}

test "lost people, lost fallbacks and unused sizes are each listed" {
  section =
    lost_section([item("MT", 2, "175-185 cm", "60-70 kg"), item("M", 1, "165-180 cm", "60-70 kg")])
  expect section.text().contains("covers 50% of")
  expect outline(section) == [
    "--",
    "165 to under 170 cm | 60 to 70 kg | Tidewell Breaker M",
    "over 180 to 185 cm | 60 to 70 kg | Tidewell Breaker MT",
    "--",
    "170 to 180 cm | 60 to 70 kg | Tidewell Breaker MT",
    "--",
    "Tidewell Breaker MT | 2",
  ]
}

test "a chart that loses nothing says so" {
  section = lost_section([item("M", 1, "170-180 cm", "60-70 kg")])
  expect section.text().contains("covers 100% of")
  expect outline(section) == ["--", "None.", "--", "None.", "--", "None."]
}
