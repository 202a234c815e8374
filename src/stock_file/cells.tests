import ../stock_file { header, mistakes, parse, sizes, suit }

test "a spreadsheet's habits make no difference" {
  text = each(
    "\u{feff}" + (header + suit).replace("\n", "\r\n"),
    (header + suit).replace(",", ";"),
    (header + suit).replace(",", "\t"),
    (header + suit).replace("\n", ",,\n,,,\n\n"),
    (header + suit).replace(",", " , ").replace("gear", "GEAR"),
    "Height,owned,size,Weight,model,maker,gear\n170-178 cm,6,M,68-77 kg,Breaker,\"Tidewell\n\",Wetsuits",
  )

  expect parse(text) == parse(header + suit)
}

test "commas in a heading and a name don't hide the semicolons" {
  text = """
    gear;maker;model;size;owned;Height;Weight, dressed
    Wetsuits;Kelp, Inc;Otter;M;2;60-70 in;50-60 kg;
    """

  expect mistakes(text) == []
}

// A row as a spreadsheet saves it.
fn exported(cells: [Text], separator: Str) -> Text {
  written: List<Text> = cells.map(cell => {
    needs_quotes = [separator, "\n", "\""].any(mark => cell.contains(mark))
    if needs_quotes { "\"" + cell.replace("\"", "\"\"") + "\"" } else { cell }
  })

  written.join(separator)
}

test "whatever marks its names have, a file is read by its own separator" {
  separator = each(",", ";", "\t")
  row_end = each("", separator)
  marks = ["", ",", ";", "\t", "|", ",\n", "\""]
  for in_heading in marks {
    for in_maker in marks {
      for in_model in marks {
        headings = ["gear", "maker", "model", "size", "owned", "Height", "Net{in_heading} weight"]
        size = ["Suits", "A{in_maker} B", "C{in_model} D", "M", "2", "60-70 in", "50-60 kg"]
        text = "{exported(headings, separator)}\n{exported(size, separator)}{row_end}\n"
        expect (text, mistakes(text)) == (text, [])
      }
    }
  }
}

test "a zero-width space doesn't make a second size, or a second kind of gear" {
  expect sizes(header + suit + suit.replace("Breaker", "Breaker\u{200b}"))
    == [("Wetsuits", "Tidewell Breaker M", 2, 12)]
  expect parse(header + suit + "\u{200b}" + suit.replace(",M,", ",L,")).size == 1
}

const controls = "\u{0}\u{1b}\u{7f}\u{9d}"
const breaks_and_joiners = "\u{ad}\u{34f}\u{200b}\u{200c}\u{200d}\u{2060}\u{feff}"
const direction_marks = "\u{200e}\u{202a}\u{202e}\u{2069}"
const fillers_and_selectors = "\u{3164}\u{fe0f}\u{e0041}"

// Two files that look the same on the screen have the same stock, or the same mistakes.
test "a character that doesn't show makes no difference, wherever it is" {
  text = header + suit + suit.replace(",M,", each(",L,", ", ,"))
  for unseen in each(controls, breaks_and_joiners, direction_marks, fillers_and_selectors).chars {
    for at in 0..=text.size {
      pasted = "{text[..at]}{unseen}{text[at..]}"
      expect mistakes(pasted) == mistakes(text)
      if mistakes(text).is_empty() { expect parse(pasted) == parse(text) }
    }
  }
}

test "two ditto marks don't make one size of two rows" {
  rows = """
    Wetsuits,",Breaker,L,4,178-185 cm,77-86 kg,
    Wetsuits,",Breaker,XL,2,185-190 cm,86-95 kg,
    """

  expect mistakes(header + suit + rows) == ["3: a quote isn't closed until a later row"]
}

test "an open quote in the headings doesn't swallow the first size" {
  expect mistakes(header.replace("Torso", `"Torso`) + suit.replace(",M,", `,22",`) + suit)
    == ["1: a quote isn't closed until a later row"]
}

test "an open quote in the headings doesn't swallow a size whose only range begins its line" {
  rows = """
    Height,Weight,gear,maker,model,size,owned,"Torso
    {each("60-70 in", "5.5-6 ft")},",Wetsuits,Tidewell,Breaker,M,6
    65-75 in,68-77 kg,Wetsuits,Tidewell,Breaker,L,6
    """

  expect mistakes(rows) == ["1: a quote isn't closed until a later row"]
}

test "an open quote in the headings doesn't swallow a size whose ranges are mistyped" {
  first = "Wetsuits,Tidewell,Breaker,22\",6,170-178,68-77\n"
  expect mistakes(header.replace("Torso", `"Torso`) + first + suit)
    == ["1: a quote isn't closed until a later row"]
}

test "a quoted heading can have a line break and a comma" {
  expect parse(header.replace("Weight", "\"Weight,\ndressed\"") + suit)[0].column.name
    == "Weight, dressed"
}

test "a quoted name can have a line break, or any number of commas" {
  (typed, read) = each(("Breaker,\nII", "Breaker, II"), ("1,2,3,4,5,6,7", "1,2,3,4,5,6,7"))
  expect parse(header + suit.replace("Breaker", "\"{typed}\""))[0].items[0].model == read
}
