import ../stock_file { header, mistakes, sizes, suit }

test "a size's rows are added up, with the first one's spelling and place" {
  rows = """
    Wetsuits,Kelp Co,Otter,M,0,170-178 cm,68-77 kg
    Vests,Kelp Co,Otter,M,1,170-178 cm,68-77 kg
    Wetsuits,Kelp Co,Otter,L,2,170-178 cm,68-77 kg
    WETSUITS, kelp  co,OTTER ,m,4,1.7-1.78 m,68-77 kg
    Wetsuits,Kelp Co,Seal,M,8,170-178 cm,68-77 kg
    Wetsuits,Orca,Otter,M,16,170-178 cm,68-77 kg
    Wetsuits,Kelp Co,Otter,l,0,170-178 cm,68-77 kg
    wetsuits,Kelp Co,Otter,m,32,1700-1780 mm,68-77 kg
    """

  expect sizes(header + rows) == [
    ("Wetsuits", "Kelp Co Otter M", 3, 36),
    ("Wetsuits", "Kelp Co Otter L", 2, 2),
    ("Wetsuits", "Kelp Co Seal M", 1, 8),
    ("Wetsuits", "Orca Otter M", 1, 16),
    ("Vests", "Kelp Co Otter M", 1, 1),
  ]
}

test "a size's rows have to agree on its ranges, even with none owned" {
  (ranges, differing) = each(
    ("170-178.001 cm,68-77 kg", "Height"),
    ("67-70 in,68-77 kg", "Height"),
    ("170-178 cm,69-77 kg", "Weight"),
  )
  first = suit.replace(",6,", each(",6,", ",0,"))
  later = "Wetsuits,Tidewell,Breaker,M,{each(4, 0)},{ranges}\n"
  expect mistakes(header + first + first + later + suit)
    == ["4: Tidewell Breaker M is already on line 2, with a different range for {differing}"]
}

test "the same amounts of another measurement aren't the same ranges" {
  expect mistakes(
    "gear,maker,model,size,owned,Height,Chest,Weight\n"
      + "Wetsuits,Tidewell,Breaker,M,6,100-110 cm,,20-25 kg\n"
      + "Wetsuits,Tidewell,Breaker,M,4,,100-110 cm,20-25 kg\n"
  ) == ["3: earlier rows of Wetsuits are measured by Height (a length) and Weight (a weight)"]
}

test "different names that would read the same on a chart aren't added up" {
  first = suit.replace("Tidewell,Breaker,M", "Kelp Co,Otter,M Tall")
  later = suit.replace("Tidewell,Breaker,M", each("Kelp,Co Otter,M Tall", "Kelp Co,Otter M,Tall"))
  expect mistakes(header + first + later) == [
    "3: Kelp Co Otter M Tall is already on line 2, but split differently into maker, model and size",
  ]
}

test "names that differ only in their marks are held to the same rules as any one name" {
  first = suit.replace("Tidewell", "O'Neill")
  later = suit.replace("Tidewell", "O’Neill")
  expect mistakes(header + first + later.replace("178", "179"))
    == ["3: O’Neill Breaker M is already on line 2, with a different range for Height"]
  expect mistakes(
    header + first + later.replace(",Breaker,M", " Breaker,M,T") + first.replace(",M,", ",M T,")
  )
    == [
      "4: O'Neill Breaker M T is already on line 3, but split differently into maker, model and size",
    ]
  expect mistakes(header.replace("Torso", "Waist-hip,Waist–hip") + suit)
    == ["1: there are two waist-hip columns"]
}

test "a total that's too large is a mistake in the row that takes it over" {
  most = 1 << 56
  nearly = header + suit.replace(",6,", ",{most - 6},")
  expect sizes(nearly + suit) == [("Wetsuits", "Tidewell Breaker M", 2, most)]
  expect mistakes(
    nearly + suit + suit.replace(",6,", ",{each(1, most)},") + suit.replace(",6,", ",0,")
  ) == ["4: this row makes the total for Tidewell Breaker M too large to count"]
}

test "any other heading can have either, so long as its gear's rows agree" {
  other = header.replace("Height,Weight", "Height in boots,Weight belt")
  swapped = "Wetsuits,Tidewell,Breaker,L,6,68-77 kg,80-90 cm\n"
  expect mistakes(other + swapped) == []
  expect mistakes(other + suit + swapped) == [
    "3: earlier rows of Wetsuits are measured by Height in boots (a length) and Weight belt (a weight)",
  ]
}
