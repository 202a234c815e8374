import ../stock_file { header, mistakes, parse, suit }

type Ranges = right | swapped | two_lengths | two_weights

test "a weight under Height or a length under Weight is blamed on just its own row" (
  rows: List<Ranges>,
) {
  var text = header.replace("Height,Weight", each("Height,Weight", " HEIGHT ,weight"))
  var wrong = List<Int>()
  for at, row in rows {
    ranges = match row {
      :right => "170-180 cm,65-78 kg"
      :swapped => "140-170 lb,5-6 ft"
      :two_lengths => "170-180 cm,65-78 cm"
      :two_weights => "170-180 kg,65-78 kg"
    }

    text.add("Wetsuits,Tidewell,Breaker,{at % 3},{at % 2},{ranges}\n")
    if row != :right { wrong.push(at + 2) }
  }

  blamed = {
    _ = parse(text + suit)
    List<Int>()
  } catch e {
    e.all.map(mistake => mistake.line)
  }

  expect blamed == wrong
}

test "a number that's likely a slip is refused, with the reason" {
  (typed, slip, reason) = each(
    ("170-178 cm", "170-1780 cm", "Height is 170-1780 cm: that's more than 10 m"),
    (
      "170-178 cm",
      "60 kg-178 cm",
      "Height is 60 kg-178 cm: one end is a length and the other is a weight",
    ),
    (
      "68-77 kg",
      "68-77.0001 kg",
      "Weight is 68-77.0001 kg: can't read 77.0001: write it like 67.5, with up to three decimals",
    ),
    (
      "170-178 cm",
      `5'-6'.5"`,
      `Height is 5'-6'.5": a point after a unit can be read two ways: write 6'0.5" or 6'5"`,
    ),
    (
      ",6,",
      ",99999999999999999,",
      "owned is 99999999999999999, but has to be a whole number, 0 or more",
    ),
  )

  expect mistakes(header + suit.replace(typed, slip)) == ["2: {reason}"]
}
