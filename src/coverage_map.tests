import ./samples { region, wetsuits }

test "regions are drawn to scale, with rows running down" {
  offered = [region("160-170 cm", "50-80 kg")]
  lost = [region("170-200 cm", "80-90 kg")]
  text = draw(wetsuits([]), :metric, offered, lost).into_text()
  expect text.contains("x='0.0' y='0.0' width='360.0' height='70.0' fill='{offered_color}'")
  expect text.contains("x='360.0' y='70.0' width='120.0' height='210.0' fill='{lost_color}'")
  expect text.contains("Height, 160 to 200 cm") and text.contains("Weight, 50 to 90 kg")
}

test "with no stock, there's nothing to draw" {
  expect draw(wetsuits([]), :metric, [], []).text() == ""
}
