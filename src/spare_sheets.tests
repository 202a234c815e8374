import ./layout { BandCount, Limits, MinGain }
import ./samples { item, wetsuits }
import ./planner { SheetCount }

fn adult() -> Item { item("One", 10, "150-200 cm", "45-110 kg") }

fn child(size: Str, height: Str) -> Item { item(size, 10, height, "18-20 kg") }

// Returns each metric sheet's rows.
fn rows_of(
  items: [Item],
  sheets: SheetCount,
  columns: BandCount = 7,
  min_gain: MinGain = 2,
) -> List<Text> {
  planned = planner.plan(wetsuits(items), :metric, Limits { rows: 8, columns, min_gain }, sheets)
    else return []
  planned.sheets.map(sheet => sheet.rows.headings().join(", "))
}

test "a size gets a sheet if it only touches another's rows, and not if it overlaps by a hair" {
  expect rows_of([adult(), child("6", "140-150 cm")], 9) == ["140 to under 150 cm", "150 to 200 cm"]
  expect rows_of([adult(), child("6", "200-210 cm")], 9) == ["150 to under 200 cm", "200 to 210 cm"]
  expect rows_of([adult(), child("6", "140-150.001 cm")], 9) == ["150 to 200 cm"]
}

test "no sheet goes to a size that isn't owned, or is too narrow to chart" {
  expect rows_of([adult(), item("6", 0, "110-120 cm", "18-20 kg")], 9) == ["150 to 200 cm"]
  expect rows_of([adult(), child("6", "110.5-111.5 cm")], 9) == ["150 to 200 cm"]
}

test "stranded sizes share a sheet if they can, and the one that scores most comes first" {
  items = [adult(), child("4", "100-110 cm"), child("6", "110-120 cm"), child("Tall", "205-210 cm")]
  children = "100 to under 110 cm, 110 to 120 cm"
  expect rows_of(items, 2) == [children, "150 to 200 cm"]
  expect rows_of(items, Int.max_value()) == [children, "150 to 200 cm", "205 to 210 cm"]
}

test "a stranded size that's passed over by the others' sheet gets its own, given two more" {
  items = [
    adult(),
    child("4", "100-110 cm"),
    child("8", "120-130 cm"),
    item("6", 10, "113-116 cm", "30-31 kg"),
  ]
  expect rows_of(items, each(2, 3), columns: 1)
    == ["100 to under 110 cm, 110 to under 120 cm, 120 to 130 cm", "150 to 200 cm"]
  expect rows_of(items, each(4, 9), columns: 1)
    == ["100 to 110 cm", "113 to 116 cm", "120 to 130 cm", "150 to 200 cm"]
}

test "a sheet that earned its place by its score isn't cut up for a size that it passes over" {
  items = [adult(), item("Junior", 10, "100-130 cm", "45-110 kg"), child("6", "135-140 cm")]
  expect rows_of(items, 9) == ["100 to under 130 cm, 130 to under 150 cm, 150 to 200 cm"]
}

test "a spare sheet goes to a stranded size, though splitting the adults would score more" {
  items = [
    item("S", 10, "150-170 cm", "50-80 kg"),
    item("M", 10, "170-190 cm", "50-81 kg"),
    child("6", "110-112 cm"),
  ]

  expect rows_of(items, each(2, 9), columns: 1)
    == ["110 to 112 cm", "150 to under 170 cm, 170 to 190 cm"]
  expect rows_of(items, 2, columns: 1, min_gain: 1) == ["150 to under 170 cm", "170 to 190 cm"]
}

test "a stranded size isn't crowded off its sheet by one that reaches down to it" {
  items = [adult(), item("Slim", 10, "105-151 cm", "30-31 kg"), child("6", "110-120 cm")]
  expect rows_of(items, 9, columns: 1) == ["110 to 120 cm", "150 to 200 cm"]
}

test "no sheet goes to a size that two better-stocked ones would keep out of every box" {
  long = item("Long", 10, "105-151 cm", "18-19 kg")
  items = [adult(), long, Item { ..long, size: "Twin" }, item("6", 1, "110-120 cm", "18-19 kg")]
  expect rows_of(items, 9) == ["150 to 200 cm"]
}

test "a sheet's minimum gain leaves out the sizes that got sheets beside it" {
  // L adds 10.7% of its own sheet's score, but under 10% of that and either child's.
  items = [
    item("4", 10, "100-110 cm", "10-19 kg"),
    item("M", 10, "130-180 cm", "50-70 kg"),
    item("L", 10, "180-186 cm", "50-70 kg"),
    item("Tall", 10, "200-210 cm", "100-109 kg"),
  ]

  expect rows_of(items, 3, min_gain: 10)
    == ["100 to 110 cm", "130 to under 180 cm, 180 to 186 cm", "200 to 210 cm"]
}
