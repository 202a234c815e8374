import ./units

fn span(text: Str) -> Span { units.parse_range(text).span }

test "a span is described by which of its ends are in it" {
  Span { low, high } = span("170-177.5 cm")
  scale = Scale.centimeters
  expect scale.describe(Span { low, high }) == "170 to 177.5 cm"
  expect scale.describe(Span { low, high: high - 1 }) == "170 to under 177.5 cm"
  expect scale.describe(Span { low: low + 1, high }) == "over 170 to 177.5 cm"
  expect scale.describe(Span { low, high: low }) == "exactly 170 cm"
  expect scale.describe(Span { low: 0, high }) == "up to 177.5 cm"
  expect scale.describe(Span { low: 0, high: high - 1 }) == "under 177.5 cm"
  expect scale.describe(Span { low, high: unlimited }) == "170 cm or more"
  expect scale.describe(Span { low: low + 1, high: unlimited }) == "over 170 cm"
  expect scale.describe(Span { low: 0, high: unlimited }) == "any"
}

test "each scale prints its own units exactly" {
  expect Scale.feet_and_inches.describe(span("67.5-72 in")) == `5'7.5" to 6'0"`
  expect Scale.inches.describe(span("67.5-72 in")) == "67.5 to 72 in"
  expect Scale.centimeters.describe(span("70-75 in")) == "177.8 to 190.5 cm"
  expect Scale.kilograms.describe(span("68-77 kg")) == "68 to 77 kg"
  expect Scale.pounds.describe(span("150-170 lb")) == "150 to 170 lb"
}

test "a converted end is rounded outward, and says so" {
  expect Scale.kilograms.describe(span("150-170 lb")) == "≈68 to ≈77.2 kg"
  expect Scale.feet_and_inches.describe(span("170-178 cm")) == `≈5'6.9" to ≈5'10.1"`
}

test "rounding inward never widens a range" {
  expect Scale.kilograms.rounded_inward(span("150-170 lb")) == span("68.1-77.1 kg")
  expect Scale.pounds.rounded_inward(span("150-170 lb")) == span("150-170 lb")
  expect Scale.inches.rounded_inward(span("170-170.1 cm")) is none
}

test "a step is the round unit that it's meant to be" {
  expect Scale.centimeters.step == span("0-1 cm").high
  expect Scale.kilograms.step == span("0-1 kg").high
  expect Scale.inches.step == span("0-0.5 in").high
  expect Scale.feet_and_inches.step == span("0-0.5 in").high
  expect Scale.pounds.step == span("0-1 lb").high
}
