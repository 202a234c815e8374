import ./samples { item, wetsuits }

fn printed(items: [Item]) -> Text { section(wetsuits(items), "c0ffee").text() }

test "a tag has the size, the count, the edition and both ranges, rounded inward" {
  expect printed([item("M", 6, "170-178 cm", "150-170 lb")]).lines() == [
    "<h1>Wetsuits <small>Rack tags</small></h1>",
    `<div class="tag">`,
    `<div class="name tint0">Tidewell Breaker <b>M</b></div>`,
    "<table><tr><th>Height</th><td>170 to 178 cm</td><td>5&#39;7&quot; to 5&#39;10&quot;</td></tr>"
      + "<tr><th>Weight</th><td>68.1 to 77.1 kg</td><td>150 to 170 lb</td></tr></table>",
    "<p>Wetsuits · 6 owned</p>",
    `<p class="edition">Edition c0ffee</p>`,
    "</div>",
  ]
}

test "only sizes in stock get a tag" {
  gone = item("S", 0, "160-170 cm", "55-68 kg")
  expect printed([gone, Item { ..gone, size: "M", owned: 9 }]).count("\"tag\"") == 1
  expect printed([gone]).ends_with("</h1>\n<p>None in stock.</p>")
}

test "a range too narrow to convert isn't widened" {
  expect printed([item("M", 1, "170-170.1 cm", "68-77 kg")])
    .contains("<td>170 to 170.1 cm</td><td>Ask</td>")
}
