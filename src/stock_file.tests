import unicode
import ./region { Region }
import ./stock { Item }
import ./units

const header = "gear,maker,model,size,owned,Height,Weight,Torso\n"
const suit = "Wetsuits,Tidewell,Breaker,M,6,170-178 cm,68-77 kg,\n"

fn mistakes(text: Str) -> List<Text> {
  _ = parse(text) catch e {
    return e.all.map(mistake => "{mistake.line}: {mistake.message}")
  }

  []
}

// Returns each size's gear, name, number of rows and total.
fn sizes(text: Str) -> List<(Text, Text, Int, Int)> {
  parse(text).flat_map(gear => {
    gear.items.map(item => (gear.name, item.name(), item.purchase_count, Int(item.owned)))
  })
}

test "rows are grouped by gear, and each kind has its own measurements" {
  gear = parse(
    header
      + suit
      + "Packs,Fell,Ridge,S,0,,40-60 kg,15-17 in\n wetsuits ,Orca,Fin,L,2,5'9\"-6'1\",160-190 lb\n"
  )
  expect gear.map(each => (each.name, each.row.name, each.column.name, each.items.size))
    == [("Wetsuits", "Height", "Weight", 2), ("Packs", "Weight", "Torso", 1)]
  expect gear[0].items[1] == Item {
    maker: "Orca",
    model: "Fin",
    size: "L",
    owned: 2,
    fit: Region {
      row: units.parse_range("69-73 in").span,
      column: units.parse_range("160-190 lb").span,
    },
  }
}

test "a size's rows are added up, with the first one's spelling and place" {
  rows = """
    Wetsuits,Kelp Co,Otter,M,0,170-178 cm,68-77 kg
    Vests,Kelp Co,Otter,M,1,170-178 cm,68-77 kg
    Wetsuits,Kelp Co,Otter,L,2,170-178 cm,68-77 kg
    WETSUITS, kelp  co,OTTER ,m,4,1.7-1.78 m,68-77 kg
    Wetsuits,Kelp Co,Seal,M,8,170-178 cm,68-77 kg
    Wetsuits,Orca,Otter,M,16,170-178 cm,68-77 kg
    Wetsuits,Kelp Co,Otter,l,0,170-178 cm,68-77 kg
    wetsuits,Kelp Co,Otter,m,32,1700-1780 mm,68-77 kg
    """

  expect sizes(header + rows) == [
    ("Wetsuits", "Kelp Co Otter M", 3, 36),
    ("Wetsuits", "Kelp Co Otter L", 2, 2),
    ("Wetsuits", "Kelp Co Seal M", 1, 8),
    ("Wetsuits", "Orca Otter M", 1, 16),
    ("Vests", "Kelp Co Otter M", 1, 1),
  ]
}

test "a size's rows have to agree on its ranges, even with none owned" {
  (ranges, differing) = each(
    ("170-178.001 cm,68-77 kg", "Height"),
    ("67-70 in,68-77 kg", "Height"),
    ("170-178 cm,69-77 kg", "Weight"),
  )
  first = suit.replace(",6,", each(",6,", ",0,"))
  later = "Wetsuits,Tidewell,Breaker,M,{each(4, 0)},{ranges}\n"
  expect mistakes(header + first + first + later + suit)
    == ["4: Tidewell Breaker M is already on line 2, with a different range for {differing}"]
}

test "the same amounts of another measurement aren't the same ranges" {
  expect mistakes(
    "gear,maker,model,size,owned,Height,Chest,Weight\n"
      + "Wetsuits,Tidewell,Breaker,M,6,100-110 cm,,20-25 kg\n"
      + "Wetsuits,Tidewell,Breaker,M,4,,100-110 cm,20-25 kg\n"
  ) == ["3: earlier rows of Wetsuits are measured by Height (a length) and Weight (a weight)"]
}

test "different names that would read the same on a chart aren't added up" {
  first = suit.replace("Tidewell,Breaker,M", "Kelp Co,Otter,M Tall")
  later = suit.replace("Tidewell,Breaker,M", each("Kelp,Co Otter,M Tall", "Kelp Co,Otter M,Tall"))
  expect mistakes(header + first + later) == [
    "3: Kelp Co Otter M Tall is already on line 2, but split differently into maker, model and size",
  ]
}

test "names that differ only in their marks are held to the same rules as any one name" {
  first = suit.replace("Tidewell", "O'Neill")
  later = suit.replace("Tidewell", "O’Neill")
  expect mistakes(header + first + later.replace("178", "179"))
    == ["3: O’Neill Breaker M is already on line 2, with a different range for Height"]
  expect mistakes(
    header + first + later.replace(",Breaker,M", " Breaker,M,T") + first.replace(",M,", ",M T,")
  )
    == [
      "4: O'Neill Breaker M T is already on line 3, but split differently into maker, model and size",
    ]
  expect mistakes(header.replace("Torso", "Waist-hip,Waist–hip") + suit)
    == ["1: there are two waist-hip columns"]
}

test "a total that's too large is a mistake in the row that takes it over" {
  most = 1 << 56
  nearly = header + suit.replace(",6,", ",{most - 6},")
  expect sizes(nearly + suit) == [("Wetsuits", "Tidewell Breaker M", 2, most)]
  expect mistakes(
    nearly + suit + suit.replace(",6,", ",{each(1, most)},") + suit.replace(",6,", ",0,")
  ) == ["4: this row makes the total for Tidewell Breaker M too large to count"]
}

test "a spreadsheet's habits make no difference" {
  text = each(
    "\u{feff}" + (header + suit).replace("\n", "\r\n"),
    (header + suit).replace(",", ";"),
    (header + suit).replace(",", "\t"),
    (header + suit).replace("\n", ",,\n,,,\n\n"),
    (header + suit).replace(",", " , ").replace("gear", "GEAR"),
    "Height,owned,size,Weight,model,maker,gear\n170-178 cm,6,M,68-77 kg,Breaker,\"Tidewell\n\",Wetsuits",
  )

  expect parse(text) == parse(header + suit)
}

test "commas in a heading and a name don't hide the semicolons" {
  text = """
    gear;maker;model;size;owned;Height;Weight, dressed
    Wetsuits;Kelp, Inc;Otter;M;2;60-70 in;50-60 kg;
    """

  expect mistakes(text) == []
}

// A row as a spreadsheet saves it.
fn exported(cells: [Text], separator: Str) -> Text {
  written: List<Text> = cells.map(cell => {
    needs_quotes = [separator, "\n", "\""].any(mark => cell.contains(mark))
    if needs_quotes { "\"" + cell.replace("\"", "\"\"") + "\"" } else { cell }
  })

  written.join(separator)
}

test "whatever marks its names have, a file is read by its own separator" {
  separator = each(",", ";", "\t")
  row_end = each("", separator)
  marks = ["", ",", ";", "\t", "|", ",\n", "\""]
  for in_heading in marks {
    for in_maker in marks {
      for in_model in marks {
        headings = ["gear", "maker", "model", "size", "owned", "Height", "Net{in_heading} weight"]
        size = ["Suits", "A{in_maker} B", "C{in_model} D", "M", "2", "60-70 in", "50-60 kg"]
        text = "{exported(headings, separator)}\n{exported(size, separator)}{row_end}\n"
        expect (text, mistakes(text)) == (text, [])
      }
    }
  }
}

test "a zero-width space doesn't make a second size, or a second kind of gear" {
  expect sizes(header + suit + suit.replace("Breaker", "Breaker\u{200b}"))
    == [("Wetsuits", "Tidewell Breaker M", 2, 12)]
  expect parse(header + suit + "\u{200b}" + suit.replace(",M,", ",L,")).size == 1
}

const controls = "\u{0}\u{1b}\u{7f}\u{9d}"
const breaks_and_joiners = "\u{ad}\u{34f}\u{200b}\u{200c}\u{200d}\u{2060}\u{feff}"
const direction_marks = "\u{200e}\u{202a}\u{202e}\u{2069}"
const fillers_and_selectors = "\u{3164}\u{fe0f}\u{e0041}"

// Two files that look the same on the screen have the same stock, or the same mistakes.
test "a character that doesn't show makes no difference, wherever it is" {
  text = header + suit + suit.replace(",M,", each(",L,", ", ,"))
  for unseen in each(controls, breaks_and_joiners, direction_marks, fillers_and_selectors).chars {
    for at in 0..=text.size {
      pasted = "{text[..at]}{unseen}{text[at..]}"
      expect mistakes(pasted) == mistakes(text)
      if mistakes(text).is_empty() { expect parse(pasted) == parse(text) }
    }
  }
}

test "every bad row is reported, with its line" {
  rows = """
    Wetsuits,Tidewell,Breaker,S,-1,160-170 cm,55-68 kg,

    Wetsuits,,Breaker,L,1,178-185 cm,77-86 kg,
    Wetsuits,Tidewell,Breaker,XL,1,185-190,86-95 kg,
    Wetsuits,Tidewell,Breaker,XS,1,150-160 cm
    Wetsuits,Tidewell,Breaker,XS,1,150-160 cm,45-55 kg,40-45 cm
    Wetsuits,Tidewell,Breaker,XS,1,150-160 cm,,40-45 cm
    Wetsuits,Tidewell,Breaker,XS,1,45-55 kg,150-160 cm,
    WETSUITS,tidewell,breaker,m,1,170-179 cm,68-77 kg,
    Wetsuits,Tidewell,Breaker,XS,1,150-160 cm,45-55 kg,,torn
    """

  expect mistakes(header + suit + rows) == [
    "3: owned is -1, but has to be a whole number, 0 or more",
    "5: the maker column is blank",
    "6: Height is 185-190: the range needs a unit: mm, cm, m, in, ft, kg or lb",
    "7: fill in exactly two measurements, not 1",
    "8: fill in exactly two measurements, not 3",
    "9: earlier rows of Wetsuits are measured by Height (a length) and Weight (a weight)",
    "10: Height is 45-55 kg, which is a weight",
    "11: tidewell breaker m is already on line 2, with a different range for Height",
    "12: torn is in a column that has no heading",
  ]
}

type Ranges = right | swapped | two_lengths | two_weights

test "a weight under Height or a length under Weight is blamed on just its own row" (
  rows: List<Ranges>,
) {
  var text = header.replace("Height,Weight", each("Height,Weight", " HEIGHT ,weight"))
  var wrong = List<Int>()
  for at, row in rows {
    ranges = match row {
      :right => "170-180 cm,65-78 kg"
      :swapped => "140-170 lb,5-6 ft"
      :two_lengths => "170-180 cm,65-78 cm"
      :two_weights => "170-180 kg,65-78 kg"
    }

    text.add("Wetsuits,Tidewell,Breaker,{at % 3},{at % 2},{ranges}\n")
    if row != :right { wrong.push(at + 2) }
  }

  blamed = {
    _ = parse(text + suit)
    List<Int>()
  } catch e {
    e.all.map(mistake => mistake.line)
  }

  expect blamed == wrong
}

test "any other heading can have either, so long as its gear's rows agree" {
  other = header.replace("Height,Weight", "Height in boots,Weight belt")
  swapped = "Wetsuits,Tidewell,Breaker,L,6,68-77 kg,80-90 cm\n"
  expect mistakes(other + swapped) == []
  expect mistakes(other + suit + swapped) == [
    "3: earlier rows of Wetsuits are measured by Height in boots (a length) and Weight belt (a weight)",
  ]
}

test "a number that's likely a slip is refused, with the reason" {
  (typed, slip, reason) = each(
    ("170-178 cm", "170-1780 cm", "Height is 170-1780 cm: that's more than 10 m"),
    (
      "170-178 cm",
      "60 kg-178 cm",
      "Height is 60 kg-178 cm: one end is a length and the other is a weight",
    ),
    (
      "68-77 kg",
      "68-77.0001 kg",
      "Weight is 68-77.0001 kg: can't read 77.0001: write it like 67.5, with up to three decimals",
    ),
    (
      "170-178 cm",
      `5'-6'.5"`,
      `Height is 5'-6'.5": a point after a unit can be read two ways: write 6'0.5" or 6'5"`,
    ),
    (
      ",6,",
      ",99999999999999999,",
      "owned is 99999999999999999, but has to be a whole number, 0 or more",
    ),
  )

  expect mistakes(header + suit.replace(typed, slip)) == ["2: {reason}"]
}

test "a file without usable headings or rows is refused" {
  expect mistakes("") == ["1: the file is empty"]
  expect mistakes(header) == ["1: there are no sizes under the headings"]
  expect mistakes("gear,maker,size,owned,hips,Hips\n" + suit)
    == ["1: there's no model column", "1: there are two hips columns"]
  expect mistakes(header + "\"" + suit) == ["2: a quote isn't closed"]
}

test "two ditto marks don't make one size of two rows" {
  rows = """
    Wetsuits,",Breaker,L,4,178-185 cm,77-86 kg,
    Wetsuits,",Breaker,XL,2,185-190 cm,86-95 kg,
    """

  expect mistakes(header + suit + rows) == ["3: a quote isn't closed until a later row"]
}

test "an open quote in the headings doesn't swallow the first size" {
  expect mistakes(header.replace("Torso", `"Torso`) + suit.replace(",M,", `,22",`) + suit)
    == ["1: a quote isn't closed until a later row"]
}

test "an open quote in the headings doesn't swallow a size whose only range begins its line" {
  rows = """
    Height,Weight,gear,maker,model,size,owned,"Torso
    {each("60-70 in", "5.5-6 ft")},",Wetsuits,Tidewell,Breaker,M,6
    65-75 in,68-77 kg,Wetsuits,Tidewell,Breaker,L,6
    """

  expect mistakes(rows) == ["1: a quote isn't closed until a later row"]
}

test "an open quote in the headings doesn't swallow a size whose ranges are mistyped" {
  first = "Wetsuits,Tidewell,Breaker,22\",6,170-178,68-77\n"
  expect mistakes(header.replace("Torso", `"Torso`) + first + suit)
    == ["1: a quote isn't closed until a later row"]
}

test "a range can't be a heading, even of an empty column" {
  range = each("15-17 in", "15 TO 17 inch", `5'7"-6'`, "5.5-6 feet")
  expect mistakes("\n" + header.replace("Torso", range) + suit)
    == ["2: {range} is among the headings: each row needs a line of its own"]
}

test "other headings can have numbers and dashes" {
  names =
    each("2026-2027", "2026,2027", "Ages 8-12,Ages 13-16,2027", "3D-scan,3D-fit", "Hip to knee")
  expect parse(header.replace("Torso", names) + suit) == parse(header + suit)
}

test "a heading is refused just if its last word is a unit, whatever surrounds it" {
  (words, is_unit) = each(
    ("mm cm m in inches ft kg kgs lb lbs", true),
    ("foot feet inch pounds arm shin boots bäm ba\u{308}m čin длина", false),
  )
  column = each("Weight", "Torso")  // No row fills in Torso.
  is_upper = each(false, true)
  for word in words.words() {
    for before in ["", "Fit ", "Fit(", "Fit, ", "Fit_", "Fit–", "Fit2", "kg in ", "身長/"] {
      for after in ["", ")", ".", "] 2", "*", "）"] {
        heading = "{before}{if is_upper { unicode.upper(word) } else { word }}{after}"
        lines = mistakes(header.replace(column, "\"{heading}\"") + suit).map(found => found[..2])
        expect (heading, lines.join("")) == (heading, if is_unit { "1:" } else { "" })
      }
    }
  }
}

test "a quoted heading can have a line break and a comma" {
  expect parse(header.replace("Weight", "\"Weight,\ndressed\"") + suit)[0].column.name
    == "Weight, dressed"
}

test "a quoted name can have a line break, or any number of commas" {
  (typed, read) = each(("Breaker,\nII", "Breaker, II"), ("1,2,3,4,5,6,7", "1,2,3,4,5,6,7"))
  expect parse(header + suit.replace("Breaker", "\"{typed}\""))[0].items[0].model == read
}

// Returns the rows' cells, with column `first` of the seven in use at the front. A `width` of 8
// keeps the spare one at the end.
fn rotated(rows: [Text], first: Size, width: Size) -> List<List<Text>> {
  rows.map(row => {
    written: List<Text> = row.split(',').map(cell => copy cell)
    written[first..7] + written[..first] + written[7..width]
  })
}

type QuoteSlip = ditto | before | after

fn QuoteSlip.in_cell(self, cell: Str) -> Text {
  match self {
    :ditto => "\""
    :before => "\"{cell}"
    :after => "{cell}\""
  }
}

test "wherever two stray quotes fall, the file is refused or has a size for each row" {
  (separator, line_end) = each((",", "\n"), (";", "\r\n"), ("\t", "\r"))
  first_slip = each(QuoteSlip.all)
  second_slip = each(QuoteSlip.all)

  var rows: List<Text> = ["gear,maker,model,owned,Height,Weight,size,Torso"]
  for size in ["22", "25", "30"] { rows.push("Snowshoes,Fell,Lynx,4,60-70 in,68-77 kg,{size},") }
  width = each(7, 8)
  cells = rotated(rows, each(0..7), width).flatten()

  for second in 0..cells.size {
    for first in 0..second {
      var typed = copy cells
      typed[first] = first_slip.in_cell(cells[first])
      typed[second] = second_slip.in_cell(cells[second])
      text = typed.chunks(width).map(row => row.join(separator)).join(line_end)
      gear = parse(text) catch _ { continue }
      expect (text, gear.sum(kind => kind.items.size)) == (text, 3)
    }
  }
}

test "whatever ends each line, the file is refused or every piece is counted once" {
  separator = each(",", ";", "\t")
  ranges = each(
    "60-70 in,68-77 kg",
    `5'-5'10",2'-3'`,
    "5.10'-6.2',2.5'-3'",
    "170-180,68-77",
    `5'12"-6'2",9-11 stone`,
  )

  rows: List<Text> = [
    "gear,maker,model,size,owned,Height,Weight,Torso",
    "Wetsuits,Tidewell,Breaker,S,1,{ranges},",
    "Wetsuits,Kelp Co,Otter,L,2,60-70 in,68-77 kg,",
    "Wetsuits,Kelp Co,Otter,L,4,60-70 in,68-77 kg,",
  ]
  lines = rotated(rows, each(0..7), each(7, 8)).map(row => row.join(separator))

  line_ends = ["\n", "\r\n", "\r", "", separator]
  for start in line_ends {
    for first in line_ends {
      for second in line_ends {
        text = "{start}{lines[0]}{first}{lines[1]}{second}{lines[2]}\n{lines[3]}\n"
        gear = parse(text) catch _ { continue }
        expect (text, gear.sum(kind => kind.items.sum(item => item.owned))) == (text, 7)
      }
    }
  }
}

test "a damaged file is refused, or gives sizes that have names" (position: u16, new_byte: u8?) {
  var bytes = copy (header + suit + "Packs,Fell,Ridge,S,0,5'7\"-6',,15-17 in\n").bytes
  at = Int(position) % bytes.size
  if new_byte is some(byte) { bytes[at] = byte } else { bytes.truncate(at) }
  gear = parse(bytes.utf8_lossy()) catch e {
    expect not e.all.is_empty()
    return
  }

  expect gear.all(each => each.items.size > 0 and each.items.all(item => not item.size.is_blank()))
}
