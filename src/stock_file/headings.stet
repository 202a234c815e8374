// Checks a stock file's headings, and works out once what each column is for.
import unicode
import ../names { name_key }
import ../stock { Measurement }
import ../units { Dimension }
import ./mistakes { Mistake, Mistakes }
import ./rules { column_at, makes_sense }

// Every file has these, in any order.
pub type FixedColumn = gear | maker | model | size | owned

// Any other column with a name is a measurement. Some names allow only a length, or only a weight.
pub type Column = fixed | unnamed | measurement(name: Text, only: Dimension?)

spec fn Column.allows_only_sense(self) -> Bool {
  match self {
    :fixed | :unnamed => true
    :measurement(name, only) => every dimension: Dimension {
      if only is none or only == dimension { makes_sense(Measurement { name, dimension }) }
    }
  }
}

pub type Headings {
  pub readonly names: List<Text>,
  columns: List<Column>,
  fixed_positions: List<Size>,  // These are in the order of `FixedColumn.all`.
}
  claim every column in @columns { column.allows_only_sense() }
  claim @fixed_positions.size == FixedColumn.all.size
  claim every at, fixed in FixedColumn.all { column_at(fixed.name, @names) == @fixed_positions[at] }

pub fn Headings.position(self, fixed: FixedColumn) -> Size {
  claim column_at(fixed.name, @names) == result

  @fixed_positions[Int(fixed)]
}

// A row may run on past the headings.
pub fn Headings.column(self, at: Size) -> Column {
  claim result.allows_only_sense()

  @columns.get(at) else :unnamed
}

fn column_named(name: Str) -> Column {
  claim result.allows_only_sense()

  key = name_key(name)
  if FixedColumn.from_name(key) is not none { return :fixed }
  if name.is_empty() { return :unnamed }
  :measurement(name, match key {
    "height" => :length
    "weight" => :weight
    else => none
  })
}

pub fn has_fixed_columns(names: [Text]) -> Bool {
  keys = names.map(name => name_key(name))
  FixedColumn.all.all(fixed => keys.has(fixed.name))
}

// A range among the headings means that a row was taken for more of them, and would be lost. A
// mistyped one could be a heading such as 2026-27, so it takes a row's count or other range too.
fn range_among(headings: [Text]) -> Text? {
  if headings.first_where(name => units.is_range(name)) is some(range) { return range }
  mistyped = headings.filter(name => units.looks_like_range(name))
  has_count = headings.any(name => name.parse_digits(10) is not none)
  if has_count or mistyped.size >= 2 { mistyped.first() } else { none }
}

// Almost any text can be a heading, so a row that's run into them could pass for more.
pub fn hide_a_row(names: [Text]) -> Bool { range_among(names) is not none }

// These are fewer than a range may use, since Foot is a fair heading.
const heading_units: List<Text> = ["mm", "cm", "m", "in", "inches", "ft", "kg", "kgs", "lb", "lbs"]

fn ends_with_unit(heading: Str) -> Bool {
  composed = unicode.nfc(heading)  // An accent that's typed separately mustn't end a word.
  words = unicode.split_where(composed, c => not unicode.is_letter(c))
  words.last_where(word => not word.is_empty()) is some(last) and heading_units.has(name_key(last))
}

fn repeated_columns(keys: [Text]) -> List<Text> {
  var messages = List<Text>()
  for at, key in keys {
    if not key.is_empty() and keys[..at].has(key) { messages.push("there are two {key} columns") }
  }

  messages
}

// A joined row's ranges end with units too, so it's the only mistake to report about those.
fn unfit_names(names: [Text]) -> List<Text> {
  if range_among(names) is some(range) {
    return ["{range} is among the headings: each row needs a line of its own"]
  }

  names
    .filter(name => ends_with_unit(name))
    .map(name => "leave the unit out of {name}, since both systems' charts print it")
}

// Fails with all that's wrong with them.
pub fn Headings.new(line: Int, names: [Text]) -> Headings {
  claim if succeeds { result.names == names }

  keys = names.map(name => name_key(name))
  var fixed_positions = List<Size>(), messages = List<Text>()
  for fixed in FixedColumn.all {
    match keys.find(fixed.name) {
      some(at) => fixed_positions.push(at)
      none => messages.push("there's no {fixed.name} column")
    }
  }

  messages += repeated_columns(keys) + unfit_names(names)
  if not messages.is_empty() {
    fail Mistakes { all: messages.map(message => Mistake { line, message }) }
  }

  Headings { names, columns: names.map(name => column_named(name)), fixed_positions }
}
