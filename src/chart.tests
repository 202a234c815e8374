import ./coverage
import ./samples { item, metric_chart }

// The first sheet stops short of the second, which reaches the third.
fn three_sheets() -> Chart {
  metric_chart([], [([110, 120], [55, 70]), ([150, 160, 172], [55, 70]), ([172, 190], [55, 70])])
}

test "a sheet takes everyone from its first row to just under the next sheet's" {
  expect three_sheets().titles() == ["under 150 cm", "150 to under 172 cm", "172 cm or more"]
  expect metric_chart([], [([0, 1], [55, 70]), ([1, 2], [55, 70])]).titles()
    == ["under 1 cm", "1 cm or more"]
}

test "a last row says under only if it reaches the next sheet" {
  expect three_sheets().sheets.map(sheet => sheet.rows.headings())
    == [["110 to 120 cm"], ["150 to under 160 cm", "160 to under 172 cm"], ["172 to 190 cm"]]
}

test "coverage goes by all the sheets together" {
  items = [
    item("S", 1, "150-170 cm", "55-70 kg"),
    item("M", 1, "160-190 cm", "55-70 kg"),
    item("L", 1, "190-200 cm", "55-70 kg"),
  ]

  chart = metric_chart(items, [([150, 160, 170], [55, 70]), ([170, 190], [55, 70])])
  expect chart.cells.map(row => (row[0].first, row[0].fallback))
    == [(some(0), none), (some(0), some(1)), (some(1), none)]
  losses = coverage.lost(items, chart)
  expect losses.map(loss => Scale.centimeters.describe(loss.region.row)) == ["over 190 to 200 cm"]
  expect coverage.percent_covered(chart, losses) == 80
  expect coverage.left_off(items, chart) == [items[2]]
}

test "someone on a split is lost if only the earlier sheet's size fits them" {
  items = [item("S", 1, "150-170 cm", "50-70 kg"), item("M", 1, "170-190 cm", "55-70 kg")]
  chart = metric_chart(items, [([150, 170], [50, 70]), ([170, 190], [55, 70])])
  losses = coverage.lost(items, chart)
  expect losses.map(loss => Scale.centimeters.describe(loss.region.row)) == ["exactly 170 cm"]
}
