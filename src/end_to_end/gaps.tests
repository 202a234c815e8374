// The option --close-gaps, and the hint that a run gives without it.
import server/scenarios { run_command, write_file }
import ../main { has_edition, page_text, success, with_tool, write_stock }
import ./stocks { packs, sheet_per_pack, sheet_per_pack_lines, wetsuits_and_vests }

test "a run points out the gaps that --close-gaps would close" with scenarios {
  with_tool(() => {
    write_file("stock.csv", packs)
    expect run_command("stock.csv out") == success([
      "Packs, metric: 5 rows by 5 columns, covering 70% of what the stock fits",
      "Packs, customary: 5 rows by 5 columns, covering 99% of what the stock fits",
      "Packs: some sizes leave gaps between whole numbers; see --close-gaps",
    ])
  })
}

test "a run points out no gap where a size with none owned lies between" with scenarios {
  with_tool(() => {
    write_stock([
      "Wetsuits,Tidewell,Breaker,S,5,160-169 cm,50-90 kg",
      "Wetsuits,Tidewell,Breaker,MS,0,165-175 cm,50-90 kg",
      "Wetsuits,Tidewell,Breaker,M,5,170-179 cm,50-90 kg",
    ])
    expect run_command("stock.csv out") == success([
      "Wetsuits, metric: 3 rows by 1 column, covering 99% of what the stock fits",
      "Wetsuits, customary: 3 rows by 1 column, covering 90% of what the stock fits",
    ])
  })
}

test "a run names just the gear with gaps, after all the charts" with scenarios {
  with_tool(() => {
    write_file("stock.csv", wetsuits_and_vests)
    expect run_command("stock.csv out") == success([
      "Wetsuits, metric: 1 row by 1 column, covering 97% of what the stock fits, leaving off 2 sizes",
      "Vests, metric: 1 row by 3 columns, covering 99% of what the stock fits",
      "Wetsuits, customary: 1 row by 1 column, covering 92% of what the stock fits, leaving off 2 sizes",
      "Vests, customary: 1 row by 3 columns, covering 93% of what the stock fits",
      "Vests: some sizes leave gaps between whole numbers; see --close-gaps",
    ])
  })
}

test "--close-gaps lets the sizes meet everywhere but on the rack tags" with scenarios {
  with_tool(() => {
    write_file("stock.csv", packs)
    _ = run_command("stock.csv out")
    expect page_text("nothing-fits").contains("<td>over 17 to under 18 in</td><td>any</td>")

    expect run_command("stock.csv out --close-gaps") == success([
      "Packs, metric: 5 rows by 5 columns, covering 72% of what the stock fits",
      "Packs, customary: 3 rows by 3 columns, covering 99% of what the stock fits",
    ])
    expect page_text("charts-customary").contains("16 to under 17.5 in")
    expect page_text("nothing-fits").contains("<td>16 to 17.5 in</td><td>under 26 in</td>")
    expect not page_text("nothing-fits").contains("over 17 ")
    expect page_text("rack-tags").contains("<td>16 to 17 in</td>")
  })
}

test "--close-gaps closes centimeters and kilograms" with scenarios {
  with_tool(() => {
    write_stock([
      "Wetsuits,Tidewell,Breaker,XS,5,150-159 cm,45-54 kg",
      "Wetsuits,Tidewell,Breaker,S,5,160-169 cm,55-64 kg",
      "Wetsuits,Tidewell,Breaker,M,5,170-179 cm,65-74 kg",
      "Wetsuits,Tidewell,Breaker,L,5,180-189 cm,75-84 kg",
    ])
    expect run_command("stock.csv out --close-gaps") == success([
      "Wetsuits, metric: 4 rows by 4 columns, covering 99% of what the stock fits",
      "Wetsuits, customary: 7 rows by 7 columns, covering 80% of what the stock fits",
    ])
  })
}

test "--close-gaps goes by all of a model's sizes, however they're typed" with scenarios {
  with_tool(() => {
    write_stock([
      "Wetsuits,Kelp Co,Otter,M,5,66-68 in,100-200 lb",
      `Wetsuits,KELP CO,otter,S,5,5'3"-5'5",100-200 lb`,
      "Wetsuits,Kelp Co,Otter,L,0,69-71 in,100-200 lb",
    ])
    expect run_command("stock.csv out --close-gaps") == success([
      "Wetsuits, metric: 3 rows by 1 column, covering 76% of what the stock fits",
      "Wetsuits, customary: 2 rows by 1 column, covering 100% of what the stock fits",
    ])
  })
}

test "--close-gaps goes by a model's sizes, whichever dash its name has" with scenarios {
  with_tool(() => {
    write_file(
      "stock.csv",
      "gear,maker,model,size,owned,Torso,Hips\n"
        + "Women’s packs,Fellgate,Ridge–X,S,5,16-17 in,26-40 in\n"
        + "Women's packs,Fellgate,Ridge-X,M,9,18-19 in,26-40 in\n"
        + "Women's packs,Fellgate,Ridge-X,S,2,16-17 in,26-40 in\n",
    )
    expect run_command("stock.csv out --close-gaps") == success([
      "Women’s packs, metric: 3 rows by 1 column, covering 75% of what the stock fits",
      "Women’s packs, customary: 2 rows by 1 column, covering 100% of what the stock fits",
      "Women’s packs: Fellgate Ridge–X S is on 2 rows, 7 owned in all",
    ])
  })
}

test "--close-gaps leaves a wider gap open, and one between two models" with scenarios {
  with_tool(() => {
    write_stock([
      "Wetsuits,Tidewell,Breaker,S,5,160-169 cm,50-90 kg",
      "Wetsuits,Tidewell,Swell,M,5,170-179 cm,50-90 kg",
      "Wetsuits,Tidewell,Swell,L,5,181-190 cm,50-90 kg",
    ])
    expect run_command("stock.csv out --close-gaps") == success([
      "Wetsuits, metric: 5 rows by 1 column, covering 99% of what the stock fits",
      "Wetsuits, customary: 5 rows by 1 column, covering 88% of what the stock fits",
    ])
  })
}

test "two models that read the same share a color, but not their gaps" with scenarios {
  with_tool(() => {
    write_stock([
      "Wetsuits,Kelp Co,Otter,S,5,160-169 cm,50-90 kg",
      "Wetsuits,Kelp,Co Otter,M,5,170-179 cm,50-90 kg",
    ])
    expect run_command("stock.csv out --close-gaps") == success([
      "Wetsuits, metric: 3 rows by 1 column, covering 99% of what the stock fits",
      "Wetsuits, customary: 3 rows by 1 column, covering 90% of what the stock fits",
    ])
    expect page_text("charts-metric").count("<td class='tint0'>") == 2
    expect page_text("rack-tags").count(`<div class="name tint0">`) == 2
    expect has_edition("551582")
  })
}

test "gaps are closed before a chart is split" with scenarios {
  with_tool(() => {
    write_file("stock.csv", packs)
    expect run_command("stock.csv out {sheet_per_pack}") == success(sheet_per_pack_lines)
  })
}
