test "a line belongs to the band that it begins, and the far edge to the last" {
  expect Axis(:centimeters, [160, 170, 178, 185]).headings()
    == ["160 to under 170 cm", "170 to under 178 cm", "178 to 185 cm"]
  expect Axis(:feet_and_inches, [135, 144, 147]).headings()
    == [`5'7.5" to under 6'0"`, `6'0" to 6'1.5"`]
}

test "a chart that starts at zero says so simply" {
  expect Axis(:pounds, [0, 120, 200]).headings() == ["under 120 lb", "120 to 200 lb"]
  expect Axis(:kilograms, [0, 55]).headings() == ["up to 55 kg"]
}

test "no heading is rounded" (scale: Scale, start: u8, widths: List<u8>) {
  var lines: List<Size> = [start, Int(start) + 1]
  for width in widths.first_items(20) { lines.push(lines[lines.size - 1] + width + 1) }
  expect not Axis(scale, lines).headings().any(heading => heading.contains("≈"))
}
