import ./samples { item, metric_chart, wetsuits }

test "a chart on several sheets has a line for each" {
  items = [
    item("S", 1, "150-170 cm", "55-70 kg"),
    item("M", 1, "170-190 cm", "55-70 kg"),
    item("L", 1, "190-200 cm", "55-70 kg"),
  ]

  chart = metric_chart(items, [([150, 160, 170], [55, 70]), ([170, 190], [55, 60, 70])])
  expect chart_lines(wetsuits(items), :metric, chart, coverage.lost(items, chart)) == [
    "Wetsuits, metric: 2 sheets, covering 80% of what the stock fits, leaving off 1 size",
    "  Sheet 1, Height under 170 cm: 2 rows by 1 column",
    "  Sheet 2, Height 170 cm or more: 1 row by 2 columns",
  ]
}
