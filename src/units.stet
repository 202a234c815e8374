// Reads a maker's range, in whichever units the maker uses, without rounding it.
import scan
import ./region { Amount, Span }

// `limit` is well beyond any customer. It catches a slip such as 1700 cm, which would otherwise
// take over a chart.
pub table Dimension | limit: Amount         | limit_text: Str {
  length            | 10_000_000_000        | "10 m"
  weight            | 1_000_000_000_000_000 | "1,000 kg"
}

// `thousandth` is the Amount in a thousandth of the unit.
pub table Unit | dimension: Dimension | thousandth: Int {
  millimeter   | :length              | 1_000
  centimeter   | :length              | 10_000
  meter        | :length              | 1_000_000
  inch         | :length              | 25_400
  foot         | :length              | 304_800
  kilogram     | :weight              | 1_000_000_000
  pound        | :weight              | 453_592_370
}

// The factors are the units' definitions, with nothing rounded. An inch is 2.54 cm, and a pound is
// 0.45359237 kg.
claim Unit.centimeter.thousandth == 10 * Unit.millimeter.thousandth
claim Unit.meter.thousandth == 100 * Unit.centimeter.thousandth
claim 100 * Unit.inch.thousandth == 254 * Unit.centimeter.thousandth
claim Unit.foot.thousandth == 12 * Unit.inch.thousandth
claim 100_000_000 * Unit.pound.thousandth == 45_359_237 * Unit.kilogram.thousandth
claim every unit: Unit { (unit.dimension is :weight) == (unit is :kilogram | :pound) }

pub table unit_named(name: Str) -> Unit? {
  "mm"                                      => :millimeter
  "cm"                                      => :centimeter
  "m"                                       => :meter
  "in" or "inch" or "inches"                => :inch
  "\"" or "''" or "”" or "\u{2033}" or "’’" => :inch
  "ft" or "foot" or "feet"                  => :foot
  "'" or "’" or "′"                         => :foot
  "kg" or "kgs"                             => :kilogram
  "lb" or "lbs" or "pound" or "pounds"      => :pound
  else                                      => none
}

pub data Range { dimension: Dimension, span: Span }

pub type RangeError =
  | not_a_range
  | bad_number(Text)
  | no_unit
  | unknown_unit(Text)
  | unclear_point
  | decimal_feet
  | too_many_inches
  | mixed_dimensions
  | too_large(Dimension)
  | not_rising

RangeError is Shown {
  fn text(self) -> Text {
    match self {
      :not_a_range => "write a range with both ends, such as 170-178 cm or 5'7\"-5'10\""
      :bad_number(number) => "can't read {number}: write it like 67.5, with up to three decimals"
      :no_unit => "the range needs a unit: mm, cm, m, in, ft, kg or lb"
      :unknown_unit(name) => "{name} isn't a unit: use mm, cm, m, in, ft, kg or lb"
      :unclear_point => "a point after a unit can be read two ways: write 6'0.5\" or 6'5\""
      :decimal_feet => "feet have to be whole: write 5'10\" or 70 in"
      :too_many_inches => "the inches after feet have to be under 12"
      :mixed_dimensions => "one end is a length and the other is a weight"
      :too_large(dimension) => "that's more than {dimension.limit_text}"
      :not_rising => "the first number has to be less than the second"
    }
  }
}

type Number = Decimal(3)

// One end of a range, as it was written. `inches` is the 7 in 5'7".
data End { number: Number, unit: Unit?, inches: Number? = none }

const number_chars = ascii_set("0123456789.,")

fn eat_number(edit input: scan.Scanner) -> Number? {
  _ = input.eat_chars_while(c => c.is_space())
  digits = input.eat_while(number_chars)
  if digits.is_empty() { return none }
  Number.read(digits) else fail RangeError.bad_number(digits)
}

fn eat_unit(edit input: scan.Scanner) -> Unit? {
  written = input.eat_chars_while(c => not c.is_digit())

  // In 6ft.5in, the point could end the unit or begin the number.
  if written.ends_with(".") and not input.is_at_end() { fail RangeError.unclear_point }
  name = written.trim()
  if name.is_empty() { return none }
  unit_named(name.trim_suffix(".")) else fail RangeError.unknown_unit(name)
}

fn parse_end(text: Str) -> End {
  var input = scan.new(text)
  number = eat_number(edit input) else fail RangeError.not_a_range
  unit = eat_unit(edit input)
  if input.is_at_end() { return End { number, unit } }

  if unit != :foot { fail RangeError.not_a_range }
  inches = eat_number(edit input) else fail RangeError.not_a_range
  if eat_unit(edit input) is some(other) and other != :inch { fail RangeError.not_a_range }
  if not input.is_at_end() { fail RangeError.not_a_range }
  if inches >= 12 { fail RangeError.too_many_inches }
  End { number, unit, inches }
}

// What the maker meant by this end, if its number is in that unit.
spec fn End.meaning(self, unit: Unit) -> Int {
  inches = if @inches is some(written) { written.units } else { 0 }
  @number.units * unit.thousandth + inches * Unit.inch.thousandth
}

// People write 5.10 ft for 5'10" as well as for a decimal, so only whole feet have one meaning.
spec fn End.is_clear(self, unit: Unit) -> Bool { unit != :foot or @number.units % 1000 == 0 }

fn End.amount(self, unit: Unit) -> Amount {
  if unit is :foot and @number != @number.round(0, :down) { fail RangeError.decimal_feet }
  var exact = i128(@number.units) * unit.thousandth
  if @inches is some(inches) { exact += i128(inches.units) * Unit.inch.thousandth }
  if exact > unit.dimension.limit { fail RangeError.too_large(unit.dimension) }
  Int(exact)
}

// In 170-178 cm, the unit is for both ends.
fn range_between(low: End, high: End) -> Range {
  // Both ends are just what the maker wrote, and measure the same thing.
  claim if succeeds {
    high.unit is some(unit)
      and result.span.low == low.meaning(low.unit else unit)
      and result.span.high == high.meaning(unit)
      and result.dimension == unit.dimension
      and result.dimension == (low.unit else unit).dimension
  }

  // A range is accepted if its numbers and units are clear, and it rises and is within the limit.
  claim succeeds
    == (high.unit is some(unit)
      and (low.unit is not none or high.inches is none)
      and low.is_clear(low.unit else unit)
      and high.is_clear(unit)
      and (low.unit else unit).dimension == unit.dimension
      and low.meaning(low.unit else unit) < high.meaning(unit) <= unit.dimension.limit)

  high_unit = high.unit else fail RangeError.no_unit
  if low.unit is none and high.inches is not none { fail RangeError.no_unit }
  low_unit = low.unit else high_unit
  if low_unit.dimension != high_unit.dimension { fail RangeError.mixed_dimensions }

  from = low.amount(low_unit)
  to = high.amount(high_unit)
  if from >= to { fail RangeError.not_rising }
  Range { dimension: high_unit.dimension, span: Span { low: from, high: to } }
}

fn plainly(text: Str) -> Text {
  text.lower_ascii().replace("\u{a0}", " ").replace("–", "-").replace("—", "-").replace(" to ", "-")
}

pub fn parse_range(text: Str) -> Range {
  plain = plainly(text)
  [low_text, high_text] = plain.split('-').list() else fail RangeError.not_a_range
  range_between(parse_end(low_text), parse_end(high_text))
}

// Decimal feet are refused for having two readings, but either way they're a range.
pub fn is_range(text: Str) -> Bool {
  _ = parse_range(text) catch e { return e is :decimal_feet }
  true
}

// Whether there are two ends that begin with digits, as in 170-180 or 9-11 stone.
pub fn looks_like_range(text: Str) -> Bool {
  plain = plainly(text)
  ends = plain.split('-').list()
  ends.size == 2 and ends.all(end => end.trim().get(0) is some('0'..='9'))
}
