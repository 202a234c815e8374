// What goes on a chart, and what its line in the summary says.
import server/scenarios { run_command, write_file }
import ../main { page_text, success, with_tool, write_stock }
import ./stocks { adult_and_child, header }

test "a tie in a row that says under goes to the earlier row of the file" with scenarios {
  with_tool(() => {
    write_stock([
      "Wetsuits,Tidewell,Breaker,L,5,170-180 cm,60-70 kg",
      "Wetsuits,Tidewell,Breaker,M,5,165-175 cm,60-70 kg",
    ])
    expect run_command("stock.csv out") == success([
      "Wetsuits, metric: 3 rows by 1 column, covering 100% of what the stock fits",
      "Wetsuits, customary: 3 rows by 1 column, covering 88% of what the stock fits",
    ])
    row = page_text("charts-metric").lines().first_where(line => line.contains("170 to under 175"))
      else panic("the sizes should share a row")
    expect row.contains("<b>L</b></div><div class='fallback'>or Tidewell Breaker <b>M</b>")
  })
}

test "a chart's line counts the sizes in stock that it leaves off" with scenarios {
  with_tool(() => {
    write_file("stock.csv", adult_and_child)
    expect run_command("stock.csv out") == success([
      "Wetsuits, metric: 1 row by 1 column, covering 98% of what the stock fits, leaving off 1 size",
      "Wetsuits, customary: 1 row by 1 column, covering 93% of what the stock fits, leaving off 1 size",
    ])
  })
}

test "gear that can't be charted says why" with scenarios {
  with_tool(() => {
    write_file(
      "odd.csv",
      header + "Gone,A,B,M,0,160-170 cm,55-70 kg\nThin,A,B,M,1,160-160.5 cm,55-70 kg\n",
    )
    expect run_command("odd.csv out").stdout.lines()[..2]
      == ["Gone, metric: none in stock", "Thin, metric: every size's range is too narrow to chart"]
  })
}

test "a range can be too narrow for just one system's chart" with scenarios {
  with_tool(() => {
    write_stock(["Wetsuits,Tidewell,Breaker,M,3,67-67.5 in,150-170 lb"])
    expect run_command("stock.csv out") == success([
      "Wetsuits, metric: every size's range is too narrow to chart",
      "Wetsuits, customary: 1 row by 1 column, covering 100% of what the stock fits",
    ])
  })
}
