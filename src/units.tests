fn length(low: Amount, high: Amount) -> Range {
  Range { dimension: :length, span: Span { low, high } }
}

test "metric lengths can be written in several ways" {
  text = each(
    "170-178 cm",
    "170 cm - 178 cm",
    "170–178CM",
    "170 to 178 cm",
    "1.7-1.78 m",
    "1700-1780 mm",
    "170\u{a0}-\u{a0}178\u{a0}cm",
  )
  expect parse_range(text) == length(1_700_000_000, 1_780_000_000)
}

test "feet and inches convert exactly" {
  text = each(
    `5'7"-6'`,
    "5'7-6'0",
    "5’7” – 6’0”",
    "5 ft 7 in to 6 ft",
    "67-72 in.",
    `67-72"`,
    "170.18 cm-6 ft",
  )
  expect parse_range(text) == length(1_701_800_000, 1_828_800_000)
}

test "pounds and kilograms convert exactly" {
  expect parse_range("0-100 lbs")
    == Range { dimension: :weight, span: Span { low: 0, high: 45_359_237_000_000 } }
  expect parse_range("0.001-1000 kg").span
    == Span { low: 1_000_000_000, high: 1_000_000_000_000_000 }
}

test "every way to write a unit means that unit" {
  (names, nanos) = each(
    ("mm", 1_000_000),
    ("cm", 10_000_000),
    ("m", 1_000_000_000),
    ("in inch inches \" '' ” \u{2033} ’’", 25_400_000),
    ("ft foot feet ' ’ ′", 304_800_000),
    ("kg kgs", 1_000_000_000_000),
    ("lb lbs pound pounds", 453_592_370_000),
  )

  for name in names.words() {
    expect parse_range("1-3 {name}").span == Span { low: nanos, high: nanos * 3 }
    if names.starts_with("ft") {
      expect parse_range("1-2.5 {name}") fails :decimal_feet
    } else {
      expect parse_range("1-2.5 {name}").span == Span { low: nanos, high: nanos * 5 / 2 }
    }
  }
}

test "a range that could be misread is refused" {
  expect parse_range(
    each("", "170 cm", "80+ kg", "-5-10 kg", "1-2-3 cm", "up to 80 kg")
  ) fails :not_a_range
  expect parse_range(
    each("1 m 70-180 cm", "5 ft 7 cm-6 ft", `5'7"2-6'`, "17 1/2-19 in")
  ) fails :not_a_range
  expect parse_range(each("170-178", "170 cm-178", `5-5'10"`)) fails :no_unit
  expect parse_range("1,700-1,780 mm") fails :bad_number("1,700")
  expect parse_range("1.0001-2 m") fails :bad_number("1.0001")
  expect parse_range("9-11 stone") fails :unknown_unit("stone")
  expect parse_range(`5'12"-6'2"`) fails :too_many_inches
  expect parse_range("60 kg-178 cm") fails :mixed_dimensions
  expect parse_range(each("178-170 cm", "170-170 cm")) fails :not_rising
  expect parse_range(each("170-1780 cm", "1-9000000000000000 ft")) fails :too_large(:length)
  expect parse_range("1-1000.001 kg") fails :too_large(:weight)
}

test "six feet and half an inch isn't taken for six feet five" {
  expect parse_range(each(`5'10"-6'.5"`, "5 ft 10 in to 6ft.5in")) fails :unclear_point
}

// Ways to write a number, and the thousandths that the writer means.
const numerals: List<(Text, Int)> = [
  ("0", 0),
  ("5", 5_000),
  ("5.", 5_000),
  ("05", 5_000),
  (".5", 500),
  ("0.5", 500),
  (".125", 125),
  ("11.50", 11_500),
]

// What's read is what the writer meant, so text that two writers could mean differently is refused.
test "however feet and inches are spelled and spaced, they're never read as another length" {
  foot = each("'", "’", "ft", "ft.", "feet")
  inch = each("", "\"", "in", "in.")
  gap = each("", " ")
  for (feet, feet_thousandths) in numerals {
    for (inches, inch_thousandths) in numerals {
      for middle in ["", " "] {
        written = "{feet}{gap}{foot}{middle}{inches}{gap}{inch}"
        meant = (12 * feet_thousandths + inch_thousandths) * 25_400
        read = some(parse_range("{written}-20 ft").span.low) catch _ { none }
        has_loose_point = inches.starts_with(".") or "{foot}{middle}".ends_with(".")
        if has_loose_point and read is none { continue }
        expect (written, read) == (written, if feet_thousandths % 1000 == 0 { meant } else { none })
      }
    }
  }
}

// 5.10 may be a decimal or 5'10". Only a number that means one length either way may be read.
test "a number of feet is read only if it's the same as a decimal and as feet and inches" {
  foot = each("ft", " FT.", " foot", " feet", "'", "’", "′")
  for after_point in ["", "0", "00", "001", "05", "1", "10", "11", "5", "50", "999"] {
    feet = "5.{after_point}"
    is_clear = after_point.chars.all(digit => digit == '0')
    for (written, inches) in [
      ("{feet}-7{foot}", "60-84 in"),
      ("{feet}{foot}-84 in", "60-84 in"),
      ("{feet}{foot} 2.5 in to 7{foot}", "62.5-84 in"),
      ("4-{feet}{foot}", "48-60 in"),
      ("47.5 in-{feet}{foot}", "47.5-60 in"),
      ("4{foot}-{feet}{foot} 2\"", "48-62 in"),
    ] {
      read = some(parse_range(written)) catch _ { none }
      meant = if is_clear { some(parse_range(inches)) } else { none }
      expect (written, read) == (written, meant)
    }
  }
}

table Piece | text: Str {
  zero      | "0"
  seven     | "7"
  huge      | "999999999999999"
  point     | "."
  dash      | "-"
  space     | " "
  foot      | "'"
  inch      | "\""
  pound     | "lb"
}

test "whatever is typed, a range that's accepted rises and is within the limit" (
  low: List<Piece>,
  high: List<Piece>,
) {
  low_text = low.map(piece => piece.text).join("")
  high_text = high.map(piece => piece.text).join("")
  text = each("{low_text}-{high_text}", "0{low_text}-7{high_text} lb", "0'{low_text}-7'{high_text}")
  range = parse_range(text) catch _ { return }
  expect range.span.low < range.span.high <= range.dimension.limit
}

type Hundredths = Int where 0 <= it <= 30_000

test "inches and the same lengths in millimeters are one range" (
  low: Hundredths,
  more: Hundredths,
) {
  high = low + more + 1
  if high > 39_370 { return }  // That's over 10 m.
  expect parse_range("{Number.units(low * 10)}-{Number.units(high * 10)} in")
    == parse_range("{Number.units(low * 254)}-{Number.units(high * 254)} mm")
}
