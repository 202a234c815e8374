import ./samples { item }

// Returns each cell's sizes, with the first choice first.
fn sizes(sheet: Sheet) -> List<List<Text>> {
  sheet.cells.map(row => row.map(cell => {
    [cell.first, cell.fallback]
      .filter_map(choice => choice.map(at => sheet.items[at].size))
      .join(" ")
  }))
}

fn one_cell(items: [Item]) -> Text {
  sizes(Sheet(items, Axis(:centimeters, [170, 178]), Axis(:kilograms, [68, 77])))[0][0]
}

test "a cell shows the sizes that fit all of it" {
  items = [item("S", 1, "160-175 cm", "55-70 kg"), item("M", 2, "170-180 cm", "65-80 kg")]
  sheet = Sheet(items, Axis(:centimeters, [160, 170, 175, 180]), Axis(:kilograms, [55, 65, 70, 80]))
  expect sizes(sheet) == [["S", "S", ""], ["S", "M S", "M"], ["", "M", "M"]]
}

test "a size that misses by a hair after conversion is left out" {
  // 150 lb is 68.04 kg, and 5'10" is 177.8 cm.
  expect one_cell([item("M", 1, "170-178 cm", "150-170 lb")]) == ""
  expect one_cell([item("M", 1, `5'6"-5'10"`, "68-77 kg")]) == ""
  expect one_cell([item("M", 1, `5'6"-5'10.1"`, "149.9-170 lb")]) == "M"
}

test "a size that meets a line exactly after conversion is kept" {
  items = [item("M", 1, "170.18-177.8 cm", "68-77 kg")]
  expect sizes(Sheet(items, Axis(:feet_and_inches, [134, 140]), Axis(:pounds, [150, 169])))
    == [["M"]]
}

test "the most owned comes first, then the closest fit, then the earliest" {
  snug = item("snug", 2, "169-179 cm", "67-78 kg")
  loose = item("loose", 2, "170-190 cm", "68-90 kg")
  plenty = Item { ..loose, size: "plenty", owned: 3 }
  expect one_cell([loose, snug]) == "snug loose"
  expect one_cell([loose, snug, plenty]) == "plenty snug"
  expect one_cell([loose, Item { ..loose, size: "twin" }]) == "loose twin"
}

// How far a size's ranges reach past a cell's lines, in whole steps.
type Reach = Int where 0 <= it <= 9

// A mirror image is just as well centered, so only the file's order can tell the two apart.
test "a size and its mirror image go by the file's order, in any cell" (
  above: Reach,
  below: Reach,
  left: Reach,
  right: Reach,
) {
  (r, c) = (each(0, 1), each(0, 1))  // Only the last band includes its end.
  rows = Axis(:centimeters, [170, 175, 180])
  columns = Axis(:pounds, [150, 160, 170])
  (top, start) = (170 + 5 * r, 150 + 10 * c)
  size =
    item("a", 2, "{top - above}-{top + 5 + below} cm", "{start - left}-{start + 10 + right} lb")
  image =
    item("b", 2, "{top - below}-{top + 5 + above} cm", "{start - right}-{start + 10 + left} lb")
  expect sizes(Sheet([size, image], rows, columns))[r][c] == "a b"
  expect sizes(Sheet([image, size], rows, columns))[r][c] == "b a"
}

test "a tie is exact even if its shares aren't whole thousandths" {
  // Each is off center by a third in all: 1/6 + 1/6, and 1/3 + 0.
  sixths = item("sixths", 1, "170-182 cm", "68-81.5 kg")
  third = item("third", 1, "170-194 cm", "68-77 kg")
  expect one_cell([sixths, third]) == "sixths third"
  expect one_cell([third, sixths]) == "third sixths"
}

test "sizes that aren't exactly tied are compared in whole thousandths of their ranges" {
  centered = item("centered", 1, "160-188 cm", "68-77 kg")
  expect one_cell([item("near", 1, "160-188.05 cm", "68-77 kg"), centered]) == "near centered"
  expect one_cell([item("off", 1, "160-188.06 cm", "68-77 kg"), centered]) == "centered off"
}

test "a size that the shop has none of is never offered" {
  gone = item("gone", 0, "170-178 cm", "68-77 kg")
  expect one_cell([]) == ""
  expect one_cell([gone]) == ""
  expect one_cell([gone, Item { ..gone, size: "here", owned: 1 }]) == "here"
}
