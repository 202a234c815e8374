import ./axis { Axis }
import ./samples { item, wetsuits }

fn printed(items: [Item]) -> Text {
  chart = Sheet(items, Axis(:centimeters, [160, 170, 180]), Axis(:kilograms, [55, 70, 80]))
  sheet(wetsuits(items), :metric, chart).into_text()
}

test "each cell is printed under its own headings" {
  other = Item { ..item("2", 1, "170-180 cm", "55-80 kg"), maker: "Orca", model: "Fin" }
  text = printed([item("S", 2, "160-180 cm", "55-70 kg"), other])
  small = "<td class='tint0'><div class='first'>Tidewell Breaker <b>S</b></div>"
  expect text.lines().filter(line => line.contains("<tr>")) == [
    "<thead><tr><th>Weight →<br>Height ↓</th><th scope='col'>55 to under 70 kg</th>"
      + "<th scope='col'>70 to 80 kg</th></tr></thead>",
    "<tr><th scope='row'>160 to under 170 cm</th>{small}</td><td class='empty'>Ask</td></tr>",
    "<tr><th scope='row'>170 to 180 cm</th>{small}<div class='fallback'>or Orca Fin <b>2</b></div></td>"
      + "<td class='tint1'><div class='first'>Orca Fin <b>2</b></div></td></tr>",
  ]
}

test "a name can't become markup" {
  expect printed([item("<i>S&M", 1, "160-180 cm", "55-70 kg")]).contains("<b>&lt;i&gt;S&amp;M</b>")
}

test "gear with no chart still gets a sheet" {
  expect sheet(wetsuits([]), :customary, none).text()
    == "<h1>Wetsuits <small>US customary</small></h1>\n"
      + "<p>Nothing in stock can go on this chart. Ask the manager.</p>"
}
