import ../stock_file { header, mistakes, parse, suit }

test "a range can't be a heading, even of an empty column" {
  range = each("15-17 in", "15 TO 17 inch", `5'7"-6'`, "5.5-6 feet")
  expect mistakes("\n" + header.replace("Torso", range) + suit)
    == ["2: {range} is among the headings: each row needs a line of its own"]
}

test "other headings can have numbers and dashes" {
  names =
    each("2026-2027", "2026,2027", "Ages 8-12,Ages 13-16,2027", "3D-scan,3D-fit", "Hip to knee")
  expect parse(header.replace("Torso", names) + suit) == parse(header + suit)
}

test "a heading is refused just if its last word is a unit, whatever surrounds it" {
  (words, is_unit) = each(
    ("mm cm m in inches ft kg kgs lb lbs", true),
    ("foot feet inch pounds arm shin boots bäm ba\u{308}m čin длина", false),
  )
  column = each("Weight", "Torso")  // No row fills in Torso.
  is_upper = each(false, true)
  for word in words.words() {
    for before in ["", "Fit ", "Fit(", "Fit, ", "Fit_", "Fit–", "Fit2", "kg in ", "身長/"] {
      for after in ["", ")", ".", "] 2", "*", "）"] {
        heading = "{before}{if is_upper { unicode.upper(word) } else { word }}{after}"
        lines = mistakes(header.replace(column, "\"{heading}\"") + suit).map(found => found[..2])
        expect (heading, lines.join("")) == (heading, if is_unit { "1:" } else { "" })
      }
    }
  }
}
