import ./samples { item, metric_chart, wetsuits }

fn printed(items: [Item]) -> Text {
  chart = metric_chart(items, [([160, 170, 180], [55, 70, 80])])
  sections(wetsuits(items), :metric, chart)[0].text()
}

test "each cell is printed under its own headings" {
  other = Item { ..item("2", 1, "170-180 cm", "55-80 kg"), maker: "Orca", model: "Fin" }
  text = printed([item("S", 2, "160-180 cm", "55-70 kg"), other])
  small = "<td class='tint0'><div class='first'>Tidewell Breaker <b>S</b></div>"
  expect text.lines().filter(line => line.contains("<tr>")) == [
    "<thead><tr><th>Weight →<br>Height ↓</th><th scope='col'>55 to under 70 kg</th>"
      + "<th scope='col'>70 to 80 kg</th></tr></thead>",
    "<tr><th scope='row'>160 to under 170 cm</th>{small}</td><td class='empty'>Ask</td></tr>",
    "<tr><th scope='row'>170 to 180 cm</th>{small}<div class='fallback'>or Orca Fin <b>2</b></div></td>"
      + "<td class='tint1'><div class='first'>Orca Fin <b>2</b></div></td></tr>",
  ]
}

test "a name can't become markup" {
  expect printed([item("<i>S&M", 1, "160-180 cm", "55-70 kg")]).contains("<b>&lt;i&gt;S&amp;M</b>")
}

test "gear with no chart still gets a section" {
  expect sections(wetsuits([]), :customary, none).map(section => copy section.text()) == [
    "<h1>Wetsuits <small>US customary</small></h1>\n"
      + "<p>Nothing in stock can go on this chart. Ask the manager.</p>",
  ]
}

test "each of several sheets says whom it's for, and whom the others are for" {
  other = Item { ..item("2", 1, "170-190 cm", "55-80 kg"), maker: "Orca", model: "Fin" }
  items = [item("S", 2, "160-170 cm", "55-80 kg"), other]
  chart = metric_chart(items, [160, 170, 180].map(top => ([top, top + 10], [55, 80])))
  printed_sheets = sections(wetsuits(items), :metric, chart)
  expect printed_sheets.size == 3
  expect printed_sheets[1].text().lines()[..2] == [
    "<h1>Wetsuits <small>Metric</small><br>Sheet 2 of 3: Height 170 to under 180 cm</h1>",
    "<p>Sheet 1: Height under 170 cm · Sheet 3: Height 180 cm or more</p>",
  ]

  // The Orca is the only model on both later sheets, and keeps the second color.
  expect printed_sheets[1..].all(sheet => sheet.text().contains("<td class='tint1'>"))
}
