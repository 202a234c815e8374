import ./samples { item, region, wetsuits }

fn fits_once_closed(items: [Item]) -> List<Region> {
  close(wetsuits(items)).items.map(size => size.fit)
}

fn by_height(ranges: [Str]) -> List<Item> { ranges.map(range => item(range, 1, range, "50-90 kg")) }

fn by_weight(ranges: [Str]) -> List<Item> {
  ranges.map(range => item(range, 1, "150-190 cm", range))
}

fn closes_to(written: [Item], closed: [Item]) -> Bool {
  fits_once_closed(written) == closed.map(size => size.fit)
}

fn stays_open(items: [Item]) -> Bool { close(wetsuits(items)) == wetsuits(items) }

test "inches meet halfway" {
  expect closes_to(
    by_height(["16-17 in", "18-19 in", "20-21 in"]),
    by_height(["16-17.5 in", "17.5-19.5 in", "19.5-21 in"]),
  )
}

test "centimeters, kilograms and pounds meet at the higher number" {
  expect closes_to(by_height(["160-169 cm", "170-179 cm"]), by_height(["160-170 cm", "170-179 cm"]))
  expect closes_to(by_weight(["45-54 kg", "55-64 kg"]), by_weight(["45-55 kg", "55-64 kg"]))
  expect closes_to(by_weight(["0-99 lb", "100-150 lb"]), by_weight(["0-100 lb", "100-150 lb"]))
}

test "the amounts count, however they're typed and in whatever order" {
  expect closes_to(by_height(["66-68 in", `5'3"-5'5"`]), by_height(["65.5-68 in", "63-65.5 in"]))
  expect closes_to(
    by_height(["1.6-1.69 m", "1700-1790 mm"]),
    by_height(["160-170 cm", "170-179 cm"]),
  )
  expect closes_to(
    by_height(["160-165.1 cm", "5 ft 6 in to 6 ft"]),
    by_height(["160 cm-65.5 in", "65.5-72 in"]),
  )
}

test "an end that's whole in both units meets the nearest size" {
  // 127 cm is 50 in, and 51 in is 129.54 cm.
  expect closes_to(
    by_height(["40-50 in", "51-60 in", "128-140 cm"]),
    by_height(["40 in-128 cm", "51-60 in", "128-140 cm"]),
  )
}

test "every size that ends or begins at a gap is widened" {
  expect closes_to(
    by_height(["60-65 in", "63-65 in", "61-64 in", "66-68 in", "66-70 in", "67-69 in"]),
    by_height(["60-65.5 in", "63-65.5 in", "61-64 in", "65.5-68 in", "65.5-70 in", "67-69 in"]),
  )
}

test "a gap stays open unless it's from one whole number to the next" {
  expect stays_open([])
  expect stays_open(by_height([
    "160-169 cm",
    each("171-179 cm", "170.001-179 cm", "169.5-179 cm", "169-179 cm", "67-70 in"),
  ]))
  expect stays_open(by_height(["160-169.5 cm", "170.5-179 cm"]))
  expect stays_open(by_height([each("4-5 ft", "1-1.699 m"), each("6-7 ft", "1.7-2 m")]))
  expect stays_open(by_weight(["45-54 kg", "120-140 lb"]))
}

test "there's no gap where a size takes in anything between, even with none owned" {
  between = each("165-175 cm", "150-190 cm", "160-169.001 cm", "169.999-175 cm", "169.2-169.8 cm")
  expect stays_open(by_height(["160-169 cm", "170-179 cm"]) + [item("MS", 0, between, "20-30 kg")])
}

test "a size with none owned makes a gap too" {
  expect closes_to(by_height(["66-68 in"]) + [item("L", 0, "69-71 in", "50-90 kg")], by_height([
    "66-68.5 in", "68.5-71 in",
  ]))
}

test "each measurement is looked at alone" {
  sizes = [item("S", 1, "160-169 cm", "50-60 kg"), item("M", 1, "170-179 cm", "80-90 kg")]
  expect fits_once_closed(sizes + [item("W", 1, "150-160 cm", "91-99 kg")]) == [
    region("160-170 cm", "50-60 kg"),
    region("170-179 cm", "80-91 kg"),
    region("150-160 cm", "91-99 kg"),
  ]
}

test "each model is looked at alone, however its name was typed" {
  small = Item { ..item("S", 1, "160-169 cm", "50-90 kg"), maker: "Kelp Co", model: "Otter" }
  medium = Item { ..small, size: "M", fit: region("170-179 cm", "50-90 kg") }
  (maker, model) = each(("Kelp Co", "Seal"), ("Tidewell", "Otter"), ("Kelp", "Co Otter"))
  expect stays_open([small, Item { ..medium, maker, model }])

  spanning = Item { ..small, maker, model, fit: region("165-175 cm", "50-90 kg") }
  expect closes_to(
    [small, spanning, Item { ..medium, maker: "KELP CO", model: "otter" }],
    by_height(["160-170 cm", "165-175 cm", "170-179 cm"]),
  )
}

test "only a size in stock counts as widened" {
  short = item("S", 0, "160-169 cm", "50-90 kg")
  tall = item("M", 0, "170-179 cm", "50-90 kg")
  expect would_widen_stock(wetsuits([Item { ..short, owned: 1 }, tall]))
  expect not would_widen_stock(wetsuits([short, Item { ..tall, owned: 1 }]))

  // In inches, the size above the gap is widened too.
  in_inches = [item("S", 0, "63-65 in", "50-90 kg"), item("M", 1, "66-68 in", "50-90 kg")]
  expect would_widen_stock(wetsuits(in_inches))
}
