// The tests of just one step are beside its module, in stock_file/. They use these helpers too.
import ./region { Region }
import ./stock { Item }
import ./units

pub const header = "gear,maker,model,size,owned,Height,Weight,Torso\n"
pub const suit = "Wetsuits,Tidewell,Breaker,M,6,170-178 cm,68-77 kg,\n"

pub fn mistakes(text: Str) -> List<Text> {
  _ = parse(text) catch e {
    return e.all.map(mistake => "{mistake.line}: {mistake.message}")
  }

  []
}

// Returns each size's gear, name, number of rows and total.
pub fn sizes(text: Str) -> List<(Text, Text, Int, Int)> {
  parse(text).flat_map(gear => {
    gear.items.map(item => (gear.name, item.name(), item.purchase_count, Int(item.owned)))
  })
}

test "rows are grouped by gear, and each kind has its own measurements" {
  gear = parse(
    header
      + suit
      + "Packs,Fell,Ridge,S,0,,40-60 kg,15-17 in\n wetsuits ,Orca,Fin,L,2,5'9\"-6'1\",160-190 lb\n"
  )
  expect gear.map(each => (each.name, each.row.name, each.column.name, each.items.size))
    == [("Wetsuits", "Height", "Weight", 2), ("Packs", "Weight", "Torso", 1)]
  expect gear[0].items[1] == Item {
    maker: "Orca",
    model: "Fin",
    size: "L",
    owned: 2,
    fit: Region {
      row: units.parse_range("69-73 in").span,
      column: units.parse_range("160-190 lb").span,
    },
  }
}

test "every bad row is reported, with its line" {
  rows = """
    Wetsuits,Tidewell,Breaker,S,-1,160-170 cm,55-68 kg,

    Wetsuits,,Breaker,L,1,178-185 cm,77-86 kg,
    Wetsuits,Tidewell,Breaker,XL,1,185-190,86-95 kg,
    Wetsuits,Tidewell,Breaker,XS,1,150-160 cm
    Wetsuits,Tidewell,Breaker,XS,1,150-160 cm,45-55 kg,40-45 cm
    Wetsuits,Tidewell,Breaker,XS,1,150-160 cm,,40-45 cm
    Wetsuits,Tidewell,Breaker,XS,1,45-55 kg,150-160 cm,
    WETSUITS,tidewell,breaker,m,1,170-179 cm,68-77 kg,
    Wetsuits,Tidewell,Breaker,XS,1,150-160 cm,45-55 kg,,torn
    """

  expect mistakes(header + suit + rows) == [
    "3: owned is -1, but has to be a whole number, 0 or more",
    "5: the maker column is blank",
    "6: Height is 185-190: the range needs a unit: mm, cm, m, in, ft, kg or lb",
    "7: fill in exactly two measurements, not 1",
    "8: fill in exactly two measurements, not 3",
    "9: earlier rows of Wetsuits are measured by Height (a length) and Weight (a weight)",
    "10: Height is 45-55 kg, which is a weight",
    "11: tidewell breaker m is already on line 2, with a different range for Height",
    "12: torn is in a column that has no heading",
  ]
}

test "a file without usable headings or rows is refused" {
  expect mistakes("") == ["1: the file is empty"]
  expect mistakes(header) == ["1: there are no sizes under the headings"]
  expect mistakes("gear,maker,size,owned,hips,Hips\n" + suit)
    == ["1: there's no model column", "1: there are two hips columns"]
  expect mistakes(header + "\"" + suit) == ["2: a quote isn't closed"]
}

// Returns the rows' cells, with column `first` of the seven in use at the front. A `width` of 8
// keeps the spare one at the end.
fn rotated(rows: [Text], first: Size, width: Size) -> List<List<Text>> {
  rows.map(row => {
    written: List<Text> = row.split(',').map(cell => copy cell)
    written[first..7] + written[..first] + written[7..width]
  })
}

type QuoteSlip = ditto | before | after

fn QuoteSlip.in_cell(self, cell: Str) -> Text {
  match self {
    :ditto => "\""
    :before => "\"{cell}"
    :after => "{cell}\""
  }
}

test "wherever two stray quotes fall, the file is refused or has a size for each row" {
  (separator, line_end) = each((",", "\n"), (";", "\r\n"), ("\t", "\r"))
  first_slip = each(QuoteSlip.all)
  second_slip = each(QuoteSlip.all)

  var rows: List<Text> = ["gear,maker,model,owned,Height,Weight,size,Torso"]
  for size in ["22", "25", "30"] { rows.push("Snowshoes,Fell,Lynx,4,60-70 in,68-77 kg,{size},") }
  width = each(7, 8)
  cells = rotated(rows, each(0..7), width).flatten()

  for second in 0..cells.size {
    for first in 0..second {
      var typed = copy cells
      typed[first] = first_slip.in_cell(cells[first])
      typed[second] = second_slip.in_cell(cells[second])
      text = typed.chunks(width).map(row => row.join(separator)).join(line_end)
      gear = parse(text) catch _ { continue }
      expect (text, gear.sum(kind => kind.items.size)) == (text, 3)
    }
  }
}

test "whatever ends each line, the file is refused or every piece is counted once" {
  separator = each(",", ";", "\t")
  ranges = each(
    "60-70 in,68-77 kg",
    `5'-5'10",2'-3'`,
    "5.10'-6.2',2.5'-3'",
    "170-180,68-77",
    `5'12"-6'2",9-11 stone`,
  )

  rows: List<Text> = [
    "gear,maker,model,size,owned,Height,Weight,Torso",
    "Wetsuits,Tidewell,Breaker,S,1,{ranges},",
    "Wetsuits,Kelp Co,Otter,L,2,60-70 in,68-77 kg,",
    "Wetsuits,Kelp Co,Otter,L,4,60-70 in,68-77 kg,",
  ]
  lines = rotated(rows, each(0..7), each(7, 8)).map(row => row.join(separator))

  line_ends = ["\n", "\r\n", "\r", "", separator]
  for start in line_ends {
    for first in line_ends {
      for second in line_ends {
        text = "{start}{lines[0]}{first}{lines[1]}{second}{lines[2]}\n{lines[3]}\n"
        gear = parse(text) catch _ { continue }
        expect (text, gear.sum(kind => kind.items.sum(item => item.owned))) == (text, 7)
      }
    }
  }
}

test "a damaged file is refused, or gives sizes that have names" (position: u16, new_byte: u8?) {
  var bytes = copy (header + suit + "Packs,Fell,Ridge,S,0,5'7\"-6',,15-17 in\n").bytes
  at = Int(position) % bytes.size
  if new_byte is some(byte) { bytes[at] = byte } else { bytes.truncate(at) }
  gear = parse(bytes.utf8_lossy()) catch e {
    expect not e.all.is_empty()
    return
  }

  expect gear.all(each => each.items.size > 0 and each.items.all(item => not item.size.is_blank()))
}
