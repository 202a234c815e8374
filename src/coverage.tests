import ./samples { item, metric_chart }
import ./scale { Scale }

fn words(region: Region) -> Text {
  "{Scale.centimeters.describe(region.row)}, {Scale.kilograms.describe(region.column)}"
}

test "nothing fits those around the sizes, or between them" {
  items = [
    item("S", 1, "160-169 cm", "55-70 kg"),
    item("M", 1, "170-180 cm", "55-70 kg"),
    item("L", 0, "180-190 cm", "70-90 kg"),
  ]

  expect nothing_fits(items).map(region => words(region)) == [
    "under 160 cm, any",
    "160 to 169 cm, under 55 kg",
    "160 to 169 cm, over 70 kg",
    "over 169 to under 170 cm, any",
    "170 to 180 cm, under 55 kg",
    "170 to 180 cm, over 70 kg",
    "over 180 cm, any",
  ]
}

test "with no stock, nothing fits anyone and nothing is lost" {
  items = [item("M", 0, "170-180 cm", "55-70 kg")]
  expect nothing_fits(items) == [everyone]
  expect lost(items, none) == []
  expect percent_covered(none, []) is none
}

test "a chart that matches the stock loses nothing" {
  items = [item("M", 1, "170-180 cm", "55-70 kg")]
  chart = metric_chart(items, [([170, 180], [55, 70])])
  expect lost(items, chart) == [] and left_off(items, chart) == []
  expect percent_covered(chart, []) == 100
}

test "each lost person is listed once, with a size that fits" {
  items = [item("M", 1, "170-180 cm", "60-70 kg"), item("MT", 1, "175-190 cm", "60-70 kg")]
  chart = metric_chart(items, [([170, 178], [60, 70])])
  losses = lost(items, chart)
  expect losses.map(loss => (words(loss.region), items[loss.item].size))
    == [("over 178 to 180 cm, 60 to 70 kg", "M"), ("over 180 to 190 cm, 60 to 70 kg", "MT")]
  expect percent_covered(chart, losses) == 40
  expect left_off(items, chart) == [items[1]]
  expect partial_fallbacks(items, chart.cells[0][0]) == [1]
}

test "even those who are exactly on a line are listed" {
  items = [item("S", 1, "160-169 cm", "55-70 kg"), item("M", 1, "170-180 cm", "55-70 kg")]
  chart = metric_chart(items, [([160, 169, 170, 180], [55, 70])])
  losses = lost(items, chart)
  expect losses.map(loss => words(loss.region)) == ["exactly 169 cm, 55 to 70 kg"]
  expect percent_covered(chart, losses) == 99
}

test "without a chart, everyone whom the stock fits is lost" {
  items = [item("M", 1, "170.5-171.5 cm", "55-70 kg")]
  expect lost(items, none) == [Loss { region: items[0].fit, item: 0 }]
  expect percent_covered(none, lost(items, none)) == 0
  expect left_off(items, none) == items
}
