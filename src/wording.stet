// What printed words mean to the person who reads them. Only claims use this. It works from the
// text alone, and takes a unit's size from the table that the stock file is read with.
part proofs/wording

import ./region { Span, unlimited }
import ./scale { Scale }
import ./units { Unit }

// Reads "67" or "67.5" as a number of thousandths.
pub spec fn thousandths(word: [u8]) -> Int? {
  (whole, fraction) = word.cut('.')
  ones = try parsed_int(whole)
  digit = fraction else return ones * 1000
  if digit.size != 1 { return none }
  ones * 1000 + (try parsed_int(digit)) * 100
}

// Reads a number in the scale's unit, or feet and inches such as 5'7.5", as an Amount.
pub spec fn value(scale: Scale, word: [u8]) -> Int? {
  opaque
  if scale is not :feet_and_inches { return (try thousandths(word)) * scale.unit.thousandth }
  (feet, rest) = word.cut('\'')
  inches = try thousandths(try (try rest).strip_suffix("\""))
  if inches >= 12_000 { return none }
  (try parsed_int(feet)) * 1000 * Unit.foot.thousandth + inches * Unit.inch.thousandth
}

// The least or the greatest Amount that some words name.
pub spec data Bound { amount: Int, is_rounded: Bool }

pub spec data Reading { low: Bound, high: Bound }

spec fn exact(amount: Int) -> Bound { Bound { amount, is_rounded: false } }

// A number that's itself included, and may be marked ≈.
spec fn at(scale: Scale, word: [u8]) -> Bound? {
  opaque
  number = word.strip_prefix("≈") else return exact(try value(scale, word))
  Bound { amount: try value(scale, number), is_rounded: true }
}

// Reads what's before "to".
spec fn low_bound(scale: Scale, words: [u8]) -> Bound? {
  opaque
  number = words.strip_prefix("over ") else return at(scale, words)
  exact((try value(scale, number)) + 1)
}

// Reads what's after "to".
spec fn high_bound(scale: Scale, words: [u8]) -> Bound? {
  opaque
  number = words.strip_prefix("under ") else return at(scale, words)
  exact((try value(scale, number)) - 1)
}

spec fn between(low: Bound?, high: Bound?) -> Reading? { Reading { low: try low, high: try high } }

// Reads a phrase that has no unit. Only "to" has a t, so that's where one with two ends is cut.
spec fn phrase(scale: Scale, words: [u8]) -> Reading? {
  opaque
  if words.strip_prefix("exactly ") is some(number) {
    return between(at(scale, number), at(scale, number))
  }

  if words.strip_prefix("up to ") is some(number) { return between(exact(0), at(scale, number)) }
  (before, after) = words.cut('t')
  if after is some(rest) {
    return between(
      low_bound(scale, try before.strip_suffix(" ")),
      high_bound(scale, try rest.strip_prefix("o ")),
    )
  }

  if words.starts_with("over ") { return between(low_bound(scale, words), exact(unlimited)) }
  if words.starts_with("under ") { return between(exact(0), high_bound(scale, words)) }
  none
}

// Returns none unless the text is a known phrase, with the scale's unit after its last number.
pub spec fn reading(scale: Scale, text: [u8]) -> Reading? {
  opaque
  if text == "any" { return between(exact(0), exact(unlimited)) }
  if text.strip_suffix(" or more") is some(rest) {
    return between(at(scale, try rest.strip_suffix(scale.suffix)), exact(unlimited))
  }

  phrase(scale, try text.strip_suffix(scale.suffix))
}

// Someone with this measurement would take the text to mean them.
pub spec fn names(scale: Scale, text: [u8], amount: Int) -> Bool {
  reading(scale, text) is some(said) and said.low.amount <= amount <= said.high.amount
}

// The text names everyone in the span and nobody else, and has no ≈.
pub spec fn names_just(scale: Scale, text: [u8], span: Span) -> Bool {
  reading(scale, text) == between(exact(span.low), exact(span.high))
}

// Some readings, worked out by hand in nanometers and nanograms.
claim reading(:centimeters, "170 to under 177.5 cm")
  == between(exact(1_700_000_000), exact(1_774_999_999))

claim reading(:feet_and_inches, `over 5'10"`) == between(exact(1_778_000_001), exact(unlimited))

claim reading(:pounds, "up to ≈100 lb")
  == between(exact(0), Bound { amount: 45_359_237_000_000, is_rounded: true })

claim reading(:centimeters, "67 to 72 in") is none
