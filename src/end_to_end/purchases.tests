// A size that's on several rows of the stock file.
import server/scenarios { run_command, write_file }
import ../main { failure, page_text, success, with_tool, write_stock }
import ./stocks { breaker_m, one_box_lines, packs, sheet_per_pack, sheet_per_pack_lines }

test "a size on two rows gets one tag, with their total" with scenarios {
  with_tool(() => {
    write_stock([breaker_m(6), breaker_m(4)])
    expect run_command("stock.csv out")
      == success(one_box_lines + ["Wetsuits: Tidewell Breaker M is on 2 rows, 10 owned in all"])
    expect page_text("rack-tags").count(`<div class="tag">`) == 1
    expect page_text("rack-tags").contains("Wetsuits · 10 owned")
  })
}

test "a size's total decides where the lines go" with scenarios {
  with_tool(() => {
    write_stock([
      breaker_m(3),
      "Wetsuits,Tidewell,Breaker,L,8,180-190 cm,78-92 kg",
      "wetsuits,TIDEWELL, breaker ,m,5,170-180 cm,65-78 kg",
      "Wetsuits,Tidewell,Breaker,M,4,1.7-1.8 m,65-78 kg",
    ])
    expect run_command("stock.csv out --rows 1 --columns 1") == success([
      "Wetsuits, metric: 1 row by 1 column, covering 48% of what the stock fits, leaving off 1 size",
      "Wetsuits, customary: 1 row by 1 column, covering 40% of what the stock fits, leaving off 1 size",
      "Wetsuits: Tidewell Breaker M is on 3 rows, 12 owned in all",
    ])
    expect page_text("charts-metric").contains("Tidewell Breaker <b>M</b>")
    expect page_text("lost-coverage").contains("<td>Tidewell Breaker L</td><td>8</td>")
  })
}

test "a curly apostrophe doesn't make a size its own fallback" with scenarios {
  with_tool(() => {
    write_stock([
      "Wetsuits,O'Neill,Reactor,M,4,170-180 cm,65-78 kg",
      "Wetsuits,O’Neill,Reactor,M,6,170-180 cm,65-78 kg",
      breaker_m(3),
    ])
    expect run_command("stock.csv out")
      == success(one_box_lines + ["Wetsuits: O'Neill Reactor M is on 2 rows, 10 owned in all"])
    expect page_text("rack-tags").count(`<div class="tag">`) == 2
    expect page_text("rack-tags").contains("Wetsuits · 10 owned")
    expect page_text("charts-metric")
      .contains("O&#39;Neill Reactor <b>M</b></div><div class='fallback'>or Tidewell Breaker <b>M")
  })
}

test "two sizes that read the same are refused" with scenarios {
  with_tool(() => {
    write_stock([
      "Wetsuits,Kelp Co,Otter,M,5,170-180 cm,65-78 kg",
      "Wetsuits,Kelp,Co Otter,M,2,170-180 cm,65-78 kg",
    ])
    expect run_command("stock.csv out") == failure(
      1,
      "stock.csv:3: Kelp Co Otter M is already on line 2, "
        + "but split differently into maker, model and size",
    )
  })
}

test "a mistake in a size's later row is reported by its own line" with scenarios {
  with_tool(() => {
    write_stock([breaker_m(6), breaker_m(4), breaker_m(-2)])
    expect run_command("stock.csv out")
      == failure(1, "stock.csv:4: owned is -2, but has to be a whole number, 0 or more")
  })
}

test "sizes that were added up are listed by their first rows, with commas" with scenarios {
  with_tool(() => {
    write_stock([
      `Wetsuits,Kelp Co,Otter,S,0,5'2"-5'8",115-150 lb`,
      `Wetsuits,Kelp Co,Otter,M,600,5'8"-6'0",150-180 lb`,
      `Wetsuits,Kelp Co,Otter,M,600,5'8"-6'0",150-180 lb`,
      `Wetsuits,Kelp Co,Otter,S,900,5'2"-5'8",115-150 lb`,
    ])
    expect run_command("stock.csv out") == success([
      "Wetsuits, metric: 3 rows by 3 columns, covering 83% of what the stock fits",
      "Wetsuits, customary: 2 rows by 2 columns, covering 99% of what the stock fits",
      "Wetsuits: Kelp Co Otter S is on 2 rows, 900 owned in all",
      "Wetsuits: Kelp Co Otter M is on 2 rows, 1,200 owned in all",
    ])
  })
}

test "sizes that were added up are listed by gear, before any hint about gaps" with scenarios {
  with_tool(() => {
    write_stock([
      "Vests,Nordhav,Bob,S,4,150-190 cm,40-59 kg",
      "Wetsuits,Nordhav,Bob,M,2,170-180 cm,65-78 kg",
      "Wetsuits,Nordhav,Bob,M,1,170-180 cm,65-78 kg",
      "Vests,Nordhav,Bob,M,3,150-190 cm,60-80 kg",
      "Vests,Nordhav,Bob,M,1,150-190 cm,60-80 kg",
    ])
    expect run_command("stock.csv out") == success([
      "Vests, metric: 1 row by 3 columns, covering 99% of what the stock fits",
      "Wetsuits, metric: 1 row by 1 column, covering 100% of what the stock fits",
      "Vests, customary: 1 row by 3 columns, covering 93% of what the stock fits",
      "Wetsuits, customary: 1 row by 1 column, covering 83% of what the stock fits",
      "Vests: Nordhav Bob M is on 2 rows, 4 owned in all",
      "Wetsuits: Nordhav Bob M is on 2 rows, 3 owned in all",
      "Vests: some sizes leave gaps between whole numbers; see --close-gaps",
    ])
  })
}

test "a size that adds up to 0 gets its line too" with scenarios {
  with_tool(() => {
    write_stock([breaker_m(0), breaker_m(0)])
    expect run_command("stock.csv out") == success([
      "Wetsuits, metric: none in stock",
      "Wetsuits, customary: none in stock",
      "Wetsuits: Tidewell Breaker M is on 2 rows, 0 owned in all",
    ])
  })
}

test "the largest total can be charted" with scenarios {
  with_tool(() => {
    half = breaker_m(1 << 55)
    write_stock([half, half])
    expect run_command("stock.csv out") == success(
      one_box_lines
        + ["Wetsuits: Tidewell Breaker M is on 2 rows, 72,057,594,037,927,936 owned in all"]
    )
  })
}

test "rows are added up before gaps are closed and a chart is split" with scenarios {
  with_tool(() => {
    write_file(
      "stock.csv",
      packs.replace(",M,9,", ",M,7,") + "Packs,Fellgate,Ridge  50,M,2,18-19 in,32-37 in\n",
    )
    expect run_command("stock.csv out {sheet_per_pack}")
      == success(sheet_per_pack_lines + ["Packs: Fellgate Ridge 50 M is on 2 rows, 9 owned in all"])
  })
}
