// These tests run the real main on a simulated machine.
import server/scenarios { CommandResult, check_concurrent, read_file, run_command, write_file }

const header = "gear,maker,model,size,owned,Height,Weight\n"

const two_suits = header
  + "Wetsuits,Tidewell,Breaker,S,2,160-170 cm,55-70 kg\n"
  + "Wetsuits,Tidewell,Breaker,M,3,170-180 cm,65-80 kg\n"

const packs = "gear,maker,model,size,owned,Torso,Hips\n"
  + "Packs,Fellgate,Ridge 50,S,5,16-17 in,26-31 in\n"
  + "Packs,Fellgate,Ridge 50,M,9,18-19 in,32-37 in\n"
  + "Packs,Fellgate,Ridge 50,L,6,20-21 in,38-43 in\n"

const saved = "Saved in out: charts-metric.html, charts-customary.html, rack-tags.html, "
  + "nothing-fits.html, lost-coverage.html\n"

const page_names: List<Text> = [
  "charts-metric", "charts-customary", "rack-tags", "nothing-fits", "lost-coverage",
]

fn with_tool(scene: fn()) {
  scenarios.run(main, autostart: false, files: [("stock.csv", two_suits)], scene)
}

fn write_stock(rows: [Str]) { write_file("stock.csv", "{header}{rows.join("\n")}\n") }

fn success(summary: [Str]) -> CommandResult {
  CommandResult { stdout: "{summary.join("\n")}\n{saved}" }
}

fn failure(exit_code: u8, message: Str) -> CommandResult {
  CommandResult { exit_code, stderr: "fitting-charts: {message}\n" }
}

fn page_text(name: Str) -> Text {
  read_file("out/{name}.html") else panic("it should be saved")
}

fn has_edition(code: Str) -> Bool {
  page_names.all(name => page_text(name).contains("<footer>Edition {code}</footer>"))
}

fn number_after(line: Str, words: Str) -> Int {
  rest = line.cut_text(words).1 else panic("the line should say {words}")
  rest[..rest.skip(0, ascii_set("0123456789"))].to_int() else panic("a number should follow")
}

test "it saves every page, and sums up the charts" with scenarios {
  with_tool(() => {
    expect run_command("stock.csv out") == CommandResult {
      stdout: "Wetsuits, metric: 2 rows by 3 columns, covering 99% of what the stock fits\n"
        + "Wetsuits, customary: 3 rows by 3 columns, covering 86% of what the stock fits\n"
        + saved,
    }

    expect page_text("charts-metric").contains("160 to under 170 cm")
    expect page_text("charts-customary").contains("122 to under 144 lb")
    expect page_text("rack-tags").contains("Wetsuits · 3 owned")
    expect page_text("nothing-fits").contains("<td>over 180 cm</td><td>any</td>")
    expect page_text("lost-coverage").contains("<td>exactly 170 cm</td><td>55 to under 65 kg</td>")
  })
}

test "the options limit a chart's size, and change its edition" with scenarios {
  with_tool(() => {
    footer = "<footer>Edition bb01c9</footer>"
    _ = run_command("stock.csv out")
    expect page_text("charts-metric").contains(footer)
    expect run_command("stock.csv out --rows 2 --columns 1").stdout
      .starts_with("Wetsuits, metric: 1 row by 1 column, covering 50% ")
    expect not page_text("charts-metric").contains(footer)
  })
}

// Charts on the wall carry these codes, so a change to one would make them all look out of date.
test "each choice of options has its own edition code, which never changes" with scenarios {
  with_tool(() => {
    (options, code) = each(
      ("", "bb01c9"),
      ("--sheets 1", "bb01c9"),
      ("--sheets 2", "469a74"),
      ("--close-gaps", "ac1c4e"),
      ("--sheets 1000 --close-gaps", "c6861e"),
      ("--rows 1200 --columns 9", "91561d"),
      ("--min-gain 0", "0e9b82"),
      ("--min-gain 0.5", "5a1ef3"),
      ("--min-gain 100", "5a346a"),
    )
    expect run_command("stock.csv out {options}").exit_code == 0
    expect has_edition(code)
  })
}

test "a spreadsheet's export is read, whatever its habits" with scenarios {
  with_tool(() => {
    write_file(
      "stock.csv",
      "\u{feff}Size;Owned;Height;Weight;Model;Maker;GEAR\r\n"
        + "M;6;170-180 cm;65-78 kg;Breaker;Tidewell, Inc;Wetsuits\r\n"
        + ";;;;;;\r\n"
        + "m;4;1700-1800 mm;65-78 kg;Breaker\u{200b};Tidewell, Inc;Wetsuits\r\n",
    )
    expect run_command("stock.csv out") == success([
      "Wetsuits, metric: 1 row by 1 column, covering 100% of what the stock fits",
      "Wetsuits, customary: 1 row by 1 column, covering 83% of what the stock fits",
      "Wetsuits: Tidewell, Inc Breaker M is on 2 rows, 10 owned in all",
    ])
    expect has_edition("3a8c0c")
  })
}

test "two models that read the same share a color, but not their gaps" with scenarios {
  with_tool(() => {
    write_stock([
      "Wetsuits,Kelp Co,Otter,S,5,160-169 cm,50-90 kg",
      "Wetsuits,Kelp,Co Otter,M,5,170-179 cm,50-90 kg",
    ])
    expect run_command("stock.csv out --close-gaps") == success([
      "Wetsuits, metric: 3 rows by 1 column, covering 99% of what the stock fits",
      "Wetsuits, customary: 3 rows by 1 column, covering 90% of what the stock fits",
    ])
    expect page_text("charts-metric").count("<td class='tint0'>") == 2
    expect page_text("rack-tags").count(`<div class="name tint0">`) == 2
    expect has_edition("551582")
  })
}

test "two sizes that read the same are refused" with scenarios {
  with_tool(() => {
    write_stock([
      "Wetsuits,Kelp Co,Otter,M,5,170-180 cm,65-78 kg",
      "Wetsuits,Kelp,Co Otter,M,2,170-180 cm,65-78 kg",
    ])
    expect run_command("stock.csv out") == failure(
      1,
      "stock.csv:3: Kelp Co Otter M is already on line 2, "
        + "but split differently into maker, model and size",
    )
  })
}

test "a sheet is cut in two around a size that it passes over" with scenarios {
  with_tool(() => {
    write_stock([
      "Wetsuits,Tidewell,Breaker,One,10,150-200 cm,45-110 kg",
      "Wetsuits,Tidewell,Minnow,4,10,100-110 cm,18-20 kg",
      "Wetsuits,Tidewell,Minnow,8,10,120-130 cm,18-20 kg",
      "Wetsuits,Tidewell,Minnow,6,10,113-116 cm,30-31 kg",
    ])
    expect run_command("stock.csv out --sheets 4 --columns 1") == success([
      "Wetsuits, metric: 4 sheets, covering 100% of what the stock fits",
      "  Sheet 1, Height under 113 cm: 1 row by 1 column",
      "  Sheet 2, Height 113 to under 120 cm: 1 row by 1 column",
      "  Sheet 3, Height 120 to under 150 cm: 1 row by 1 column",
      "  Sheet 4, Height 150 cm or more: 1 row by 1 column",
      "Wetsuits, customary: 4 sheets, covering 95% of what the stock fits",
      `  Sheet 1, Height under 3'8.5": 1 row by 1 column`,
      `  Sheet 2, Height 3'8.5" to under 3'11.5": 1 row by 1 column`,
      `  Sheet 3, Height 3'11.5" to under 4'11.5": 1 row by 1 column`,
      `  Sheet 4, Height 4'11.5" or more: 1 row by 1 column`,
    ])
    expect has_edition("704157")
  })
}

test "a range can be too narrow for just one system's chart" with scenarios {
  with_tool(() => {
    write_stock(["Wetsuits,Tidewell,Breaker,M,3,67-67.5 in,150-170 lb"])
    expect run_command("stock.csv out") == success([
      "Wetsuits, metric: every size's range is too narrow to chart",
      "Wetsuits, customary: 1 row by 1 column, covering 100% of what the stock fits",
    ])
  })
}

test "ditto marks that aren't quoted are refused" with scenarios {
  with_tool(() => {
    write_stock([
      "Wetsuits,Tidewell,Breaker,M,6,170-180 cm,65-78 kg",
      `Wetsuits,",Breaker,L,4,178-185 cm,77-86 kg`,
      `Wetsuits,",Breaker,XL,2,185-190 cm,86-95 kg`,
    ])
    expect run_command("stock.csv out")
      == failure(1, "stock.csv:3: a quote isn't closed until a later row")
  })
}

test "a run points out the gaps that --close-gaps would close" with scenarios {
  with_tool(() => {
    write_file("stock.csv", packs)
    expect run_command("stock.csv out") == success([
      "Packs, metric: 5 rows by 5 columns, covering 70% of what the stock fits",
      "Packs, customary: 5 rows by 5 columns, covering 99% of what the stock fits",
      "Packs: some sizes leave gaps between whole numbers; see --close-gaps",
    ])
  })
}

test "a run points out no gap where a size with none owned lies between" with scenarios {
  with_tool(() => {
    write_stock([
      "Wetsuits,Tidewell,Breaker,S,5,160-169 cm,50-90 kg",
      "Wetsuits,Tidewell,Breaker,MS,0,165-175 cm,50-90 kg",
      "Wetsuits,Tidewell,Breaker,M,5,170-179 cm,50-90 kg",
    ])
    expect run_command("stock.csv out") == success([
      "Wetsuits, metric: 3 rows by 1 column, covering 99% of what the stock fits",
      "Wetsuits, customary: 3 rows by 1 column, covering 90% of what the stock fits",
    ])
  })
}

test "a run names just the gear with gaps, after all the charts" with scenarios {
  with_tool(() => {
    write_stock([
      "Wetsuits,Tidewell,Breaker,One,10,150-200 cm,45-110 kg",
      "Wetsuits,Tidewell,Minnow,6,10,110-120 cm,18-24 kg",
      "Wetsuits,Tidewell,Minnow,8,10,120-130 cm,24-28 kg",
      "Wetsuits,Tidewell,Minnow,10,0,130-140 cm,28-34 kg",
      "Vests,Nordhav,Bob,S,4,150-190 cm,40-59 kg",
      "Vests,Nordhav,Bob,M,4,150-190 cm,60-80 kg",
    ])
    expect run_command("stock.csv out") == success([
      "Wetsuits, metric: 1 row by 1 column, covering 97% of what the stock fits, leaving off 2 sizes",
      "Vests, metric: 1 row by 3 columns, covering 99% of what the stock fits",
      "Wetsuits, customary: 1 row by 1 column, covering 92% of what the stock fits, leaving off 2 sizes",
      "Vests, customary: 1 row by 3 columns, covering 93% of what the stock fits",
      "Vests: some sizes leave gaps between whole numbers; see --close-gaps",
    ])
  })
}

test "--close-gaps lets the sizes meet everywhere but on the rack tags" with scenarios {
  with_tool(() => {
    write_file("stock.csv", packs)
    _ = run_command("stock.csv out")
    expect page_text("nothing-fits").contains("<td>over 17 to under 18 in</td><td>any</td>")

    expect run_command("stock.csv out --close-gaps") == success([
      "Packs, metric: 5 rows by 5 columns, covering 72% of what the stock fits",
      "Packs, customary: 3 rows by 3 columns, covering 99% of what the stock fits",
    ])
    expect page_text("charts-customary").contains("16 to under 17.5 in")
    expect page_text("nothing-fits").contains("<td>16 to 17.5 in</td><td>under 26 in</td>")
    expect not page_text("nothing-fits").contains("over 17 ")
    expect page_text("rack-tags").contains("<td>16 to 17 in</td>")
  })
}

test "--close-gaps closes centimeters and kilograms" with scenarios {
  with_tool(() => {
    write_stock([
      "Wetsuits,Tidewell,Breaker,XS,5,150-159 cm,45-54 kg",
      "Wetsuits,Tidewell,Breaker,S,5,160-169 cm,55-64 kg",
      "Wetsuits,Tidewell,Breaker,M,5,170-179 cm,65-74 kg",
      "Wetsuits,Tidewell,Breaker,L,5,180-189 cm,75-84 kg",
    ])
    expect run_command("stock.csv out --close-gaps") == success([
      "Wetsuits, metric: 4 rows by 4 columns, covering 99% of what the stock fits",
      "Wetsuits, customary: 7 rows by 7 columns, covering 80% of what the stock fits",
    ])
  })
}

test "--close-gaps goes by all of a model's sizes, however they're typed" with scenarios {
  with_tool(() => {
    write_stock([
      "Wetsuits,Kelp Co,Otter,M,5,66-68 in,100-200 lb",
      `Wetsuits,KELP CO,otter,S,5,5'3"-5'5",100-200 lb`,
      "Wetsuits,Kelp Co,Otter,L,0,69-71 in,100-200 lb",
    ])
    expect run_command("stock.csv out --close-gaps") == success([
      "Wetsuits, metric: 3 rows by 1 column, covering 76% of what the stock fits",
      "Wetsuits, customary: 2 rows by 1 column, covering 100% of what the stock fits",
    ])
  })
}

test "--close-gaps leaves a wider gap open, and one between two models" with scenarios {
  with_tool(() => {
    write_stock([
      "Wetsuits,Tidewell,Breaker,S,5,160-169 cm,50-90 kg",
      "Wetsuits,Tidewell,Swell,M,5,170-179 cm,50-90 kg",
      "Wetsuits,Tidewell,Swell,L,5,181-190 cm,50-90 kg",
    ])
    expect run_command("stock.csv out --close-gaps") == success([
      "Wetsuits, metric: 5 rows by 1 column, covering 99% of what the stock fits",
      "Wetsuits, customary: 5 rows by 1 column, covering 88% of what the stock fits",
    ])
  })
}

test "--close-gaps changes the edition, even with no gap to close" with scenarios {
  with_tool(() => {
    _ = run_command("stock.csv out")
    before = page_names.map(name => page_text(name))
    _ = run_command("stock.csv out --close-gaps")
    for at, name in page_names { expect page_text(name) != before[at] }
  })
}

test "a chart's line counts the sizes in stock that it leaves off" with scenarios {
  with_tool(() => {
    write_stock([
      "Wetsuits,Tidewell,Breaker,One,10,150-200 cm,45-110 kg",
      "Wetsuits,Tidewell,Minnow,6,10,110-120 cm,18-24 kg",
    ])
    expect run_command("stock.csv out") == success([
      "Wetsuits, metric: 1 row by 1 column, covering 98% of what the stock fits, leaving off 1 size",
      "Wetsuits, customary: 1 row by 1 column, covering 93% of what the stock fits, leaving off 1 size",
    ])
  })
}

test "a size that's clear of the other sheets gets one of its own" with scenarios {
  with_tool(() => {
    write_stock([
      "Wetsuits,Tidewell,Breaker,One,10,150-200 cm,45-110 kg",
      "Wetsuits,Tidewell,Minnow,6,10,110-120 cm,18-24 kg",
    ])
    expect run_command("stock.csv out --sheets 5") == success([
      "Wetsuits, metric: 2 sheets, covering 100% of what the stock fits",
      "  Sheet 1, Height under 150 cm: 1 row by 1 column",
      "  Sheet 2, Height 150 cm or more: 1 row by 1 column",
      "Wetsuits, customary: 2 sheets, covering 95% of what the stock fits",
      `  Sheet 1, Height under 4'11.5": 1 row by 1 column`,
      `  Sheet 2, Height 4'11.5" or more: 1 row by 1 column`,
    ])
    expect page_text("charts-metric").contains(">110 to 120 cm<")
  })
}

test "each kind of gear is split separately" with scenarios {
  with_tool(() => {
    write_stock([
      "Wetsuits,Tidewell,Breaker,One,10,150-200 cm,45-110 kg",
      "Wetsuits,Tidewell,Minnow,6,10,110-120 cm,18-24 kg",
      "Wetsuits,Tidewell,Minnow,8,10,120-130 cm,24-28 kg",
      "Wetsuits,Tidewell,Minnow,10,0,130-140 cm,28-34 kg",
      "Vests,Nordhav,Bob,S,4,150-190 cm,40-59 kg",
      "Vests,Nordhav,Bob,M,4,150-190 cm,60-80 kg",
    ])
    expect run_command("stock.csv out --sheets 3") == success([
      "Wetsuits, metric: 2 sheets, covering 99% of what the stock fits",
      "  Sheet 1, Height under 150 cm: 2 rows by 2 columns",
      "  Sheet 2, Height 150 cm or more: 1 row by 1 column",
      "Vests, metric: 1 row by 3 columns, covering 99% of what the stock fits",
      "Wetsuits, customary: 2 sheets, covering 95% of what the stock fits",
      `  Sheet 1, Height under 4'11.5": 3 rows by 3 columns`,
      `  Sheet 2, Height 4'11.5" or more: 1 row by 1 column`,
      "Vests, customary: 1 row by 3 columns, covering 93% of what the stock fits",
      "Vests: some sizes leave gaps between whole numbers; see --close-gaps",
    ])
  })
}

test "a last row that reaches the split says under" with scenarios {
  with_tool(() => {
    write_stock([
      "Wetsuits,Tidewell,Breaker,XS,3,150-163 cm,45-56 kg",
      "Wetsuits,Tidewell,Breaker,S,6,160-172 cm,55-68 kg",
      "Wetsuits,Tidewell,Breaker,M,10,170-181 cm,67-79 kg",
      "Wetsuits,Tidewell,Breaker,L,8,179-190 cm,78-92 kg",
    ])
    expect run_command("stock.csv out --sheets 2 --rows 2 --columns 2") == success([
      "Wetsuits, metric: 2 sheets, covering 84% of what the stock fits",
      "  Sheet 1, Height under 172 cm: 2 rows by 2 columns",
      "  Sheet 2, Height 172 cm or more: 2 rows by 2 columns",
      "Wetsuits, customary: 2 sheets, covering 77% of what the stock fits",
      `  Sheet 1, Height under 5'7": 2 rows by 2 columns`,
      `  Sheet 2, Height 5'7" or more: 2 rows by 2 columns`,
    ])
    [_, first, second] =
      page_text("charts-metric").split_text("<section>").list() else panic("two sheets")
    expect first.contains("Sheet 1 of 2") and first.contains(">160 to under 172 cm<")
    expect second.contains("Sheet 2 of 2") and second.contains("<footer>Edition ")
  })
}

test "gaps are closed before a chart is split" with scenarios {
  with_tool(() => {
    write_file("stock.csv", packs)
    expect run_command("stock.csv out --sheets 3 --rows 1 --columns 1 --close-gaps") == success([
      "Packs, metric: 3 sheets, covering 72% of what the stock fits",
      "  Sheet 1, Torso under 45 cm: 1 row by 1 column",
      "  Sheet 2, Torso 45 to under 50 cm: 1 row by 1 column",
      "  Sheet 3, Torso 50 cm or more: 1 row by 1 column",
      "Packs, customary: 3 sheets, covering 99% of what the stock fits",
      "  Sheet 1, Torso under 17.5 in: 1 row by 1 column",
      "  Sheet 2, Torso 17.5 to under 19.5 in: 1 row by 1 column",
      "  Sheet 3, Torso 19.5 in or more: 1 row by 1 column",
    ])
  })
}

test "a further sheet has to gain more than the minimum" with scenarios {
  with_tool(() => {
    write_stock([
      "Wetsuits,Tidewell,Breaker,S,5,150-170 cm,50-80 kg",
      "Wetsuits,Tidewell,Breaker,M,5,170-190 cm,50-81 kg",
    ])
    expect run_command("stock.csv out --sheets 2 --columns 1") == success([
      "Wetsuits, metric: 2 rows by 1 column, covering 98% of what the stock fits",
      "Wetsuits, customary: 3 rows by 1 column, covering 89% of what the stock fits",
    ])
    expect run_command("stock.csv out --sheets 2 --columns 1 --min-gain 1") == success([
      "Wetsuits, metric: 2 sheets, covering 100% of what the stock fits",
      "  Sheet 1, Height under 170 cm: 1 row by 1 column",
      "  Sheet 2, Height 170 cm or more: 1 row by 1 column",
      "Wetsuits, customary: 2 sheets, covering 90% of what the stock fits",
      `  Sheet 1, Height under 5'7": 1 row by 1 column`,
      `  Sheet 2, Height 5'7" or more: 1 row by 1 column`,
    ])
  })
}

test "the sheets that are allowed go where they score most" with scenarios {
  with_tool(() => {
    write_file(
      "stock.csv",
      "gear,maker,model,size,owned,Weight with pack,Boot length\n"
        + "Snowshoes,Nordhav,Drift,Kids,5,15-30 kg,18-23 cm\n"
        + "Snowshoes,Nordhav,Drift,22,8,35-65 kg,23-29 cm\n"
        + "Snowshoes,Nordhav,Drift,30,7,75-115 kg,29-36 cm\n",
    )
    expect run_command("stock.csv out --sheets 2 --rows 1 --columns 1") == success([
      "Snowshoes, metric: 2 sheets, covering 85% of what the stock fits, leaving off 1 size",
      "  Sheet 1, Weight with pack under 75 kg: 1 row by 1 column",
      "  Sheet 2, Weight with pack 75 kg or more: 1 row by 1 column",
      "Snowshoes, customary: 2 sheets, covering 67% of what the stock fits, leaving off 1 size",
      "  Sheet 1, Weight with pack under 166 lb: 1 row by 1 column",
      "  Sheet 2, Weight with pack 166 lb or more: 1 row by 1 column",
    ])
  })
}

test "three sheets hold most of a real stock" with scenarios {
  set_time_limit(120s)
  with_tool(() => {
    write_stock([
      `Wetsuits,A,Reactor,XS,3,5'6"-5'8",125-140 lb`,
      `Wetsuits,A,Reactor,S,6,5'7"-5'9",135-155 lb`,
      `Wetsuits,A,Reactor,MS,2,5'6.5"-5'8.5",145-165 lb`,
      `Wetsuits,A,Reactor,M,12,5'9"-5'11",150-170 lb`,
      `Wetsuits,A,Reactor,MT,4,6'0"-6'2",160-180 lb`,
      `Wetsuits,A,Reactor,LS,3,5'7.5"-5'9.5",160-180 lb`,
      `Wetsuits,A,Reactor,L,12,5'10"-6'0",170-190 lb`,
      `Wetsuits,A,Reactor,LT,4,6'1"-6'3",180-200 lb`,
      `Wetsuits,A,Reactor,XL,8,5'11"-6'1",190-210 lb`,
      `Wetsuits,A,Reactor,XXL,4,6'0"-6'2",210-230 lb`,
      "Wetsuits,B,Dawn,S,5,168-173 cm,61-70 kg",
      "Wetsuits,B,Dawn,M,8,173-180 cm,68-77 kg",
      "Wetsuits,B,Dawn,L,8,178-185 cm,77-86 kg",
      "Wetsuits,B,Dawn,XL,5,183-191 cm,86-95 kg",
      `Wetsuits,C,Wave W,4,3,5'2"-5'4",100-115 lb`,
      `Wetsuits,C,Wave W,6,5,5'3"-5'5",110-125 lb`,
      `Wetsuits,C,Wave W,8,6,5'5"-5'7",120-135 lb`,
      `Wetsuits,C,Wave W,10,6,5'6"-5'8",130-145 lb`,
      `Wetsuits,C,Wave W,12,4,5'7"-5'9",140-155 lb`,
      "Wetsuits,D,Grom,8,4,124-132 cm,23-29 kg",
      "Wetsuits,D,Grom,10,4,132-142 cm,28-35 kg",
      "Wetsuits,D,Grom,12,4,142-150 cm,34-43 kg",
      "Wetsuits,D,Grom,14,4,150-160 cm,41-52 kg",
      "Wetsuits,E,Base,M,5,170-178 cm,65-75 kg",
      "Wetsuits,E,Base,L,5,176-184 cm,75-85 kg",
      "Wetsuits,E,Base,XXL,2,186-196 cm,95-110 kg",
    ])
    expect run_command("stock.csv out --sheets 1") == success([
      "Wetsuits, metric: 8 rows by 7 columns, covering 50% of what the stock fits, leaving off 18 sizes",
      "Wetsuits, customary: 8 rows by 7 columns, covering 43% of what the stock fits, leaving off 14 sizes",
    ])

    lines = run_command("stock.csv out --sheets 3").stdout
      .lines()
      .filter(line => line.starts_with("Wetsuits"))
    expect lines.size == 2
    for line in lines {
      expect number_after(line, "covering ") >= 80 and number_after(line, "leaving off ") <= 8
    }
  })
}

test "--sheets changes the edition only if it's above 1" with scenarios {
  with_tool(() => {
    _ = run_command("stock.csv out")
    before = page_names.map(name => page_text(name))
    _ = run_command("stock.csv out --sheets 1")
    expect page_names.map(name => page_text(name)) == before
    _ = run_command("stock.csv out --sheets 2")
    for at, name in page_names { expect page_text(name) != before[at] }
  })
}

test "a size on two rows gets one tag, with their total" with scenarios {
  with_tool(() => {
    write_stock([
      "Wetsuits,Tidewell,Breaker,M,6,170-180 cm,65-78 kg",
      "Wetsuits,Tidewell,Breaker,M,4,170-180 cm,65-78 kg",
    ])
    expect run_command("stock.csv out") == success([
      "Wetsuits, metric: 1 row by 1 column, covering 100% of what the stock fits",
      "Wetsuits, customary: 1 row by 1 column, covering 83% of what the stock fits",
      "Wetsuits: Tidewell Breaker M is on 2 rows, 10 owned in all",
    ])
    expect page_text("rack-tags").count(`<div class="tag">`) == 1
    expect page_text("rack-tags").contains("Wetsuits · 10 owned")
  })
}

test "a size's total decides where the lines go" with scenarios {
  with_tool(() => {
    write_stock([
      "Wetsuits,Tidewell,Breaker,M,3,170-180 cm,65-78 kg",
      "Wetsuits,Tidewell,Breaker,L,8,180-190 cm,78-92 kg",
      "wetsuits,TIDEWELL, breaker ,m,5,170-180 cm,65-78 kg",
      "Wetsuits,Tidewell,Breaker,M,4,1.7-1.8 m,65-78 kg",
    ])
    expect run_command("stock.csv out --rows 1 --columns 1") == success([
      "Wetsuits, metric: 1 row by 1 column, covering 48% of what the stock fits, leaving off 1 size",
      "Wetsuits, customary: 1 row by 1 column, covering 40% of what the stock fits, leaving off 1 size",
      "Wetsuits: Tidewell Breaker M is on 3 rows, 12 owned in all",
    ])
    expect page_text("charts-metric").contains("Tidewell Breaker <b>M</b>")
    expect page_text("lost-coverage").contains("<td>Tidewell Breaker L</td><td>8</td>")
  })
}

test "sizes that were added up are listed by their first rows, with commas" with scenarios {
  with_tool(() => {
    write_stock([
      `Wetsuits,Kelp Co,Otter,S,0,5'2"-5'8",115-150 lb`,
      `Wetsuits,Kelp Co,Otter,M,600,5'8"-6'0",150-180 lb`,
      `Wetsuits,Kelp Co,Otter,M,600,5'8"-6'0",150-180 lb`,
      `Wetsuits,Kelp Co,Otter,S,900,5'2"-5'8",115-150 lb`,
    ])
    expect run_command("stock.csv out") == success([
      "Wetsuits, metric: 3 rows by 3 columns, covering 83% of what the stock fits",
      "Wetsuits, customary: 2 rows by 2 columns, covering 99% of what the stock fits",
      "Wetsuits: Kelp Co Otter S is on 2 rows, 900 owned in all",
      "Wetsuits: Kelp Co Otter M is on 2 rows, 1,200 owned in all",
    ])
  })
}

test "a size that adds up to 0 gets its line too" with scenarios {
  with_tool(() => {
    write_stock([
      "Wetsuits,Tidewell,Breaker,M,0,170-180 cm,65-78 kg",
      "Wetsuits,Tidewell,Breaker,M,0,170-180 cm,65-78 kg",
    ])
    expect run_command("stock.csv out") == success([
      "Wetsuits, metric: none in stock",
      "Wetsuits, customary: none in stock",
      "Wetsuits: Tidewell Breaker M is on 2 rows, 0 owned in all",
    ])
  })
}

test "sizes that were added up are listed by gear, before any hint about gaps" with scenarios {
  with_tool(() => {
    write_stock([
      "Vests,Nordhav,Bob,S,4,150-190 cm,40-59 kg",
      "Wetsuits,Nordhav,Bob,M,2,170-180 cm,65-78 kg",
      "Wetsuits,Nordhav,Bob,M,1,170-180 cm,65-78 kg",
      "Vests,Nordhav,Bob,M,3,150-190 cm,60-80 kg",
      "Vests,Nordhav,Bob,M,1,150-190 cm,60-80 kg",
    ])
    expect run_command("stock.csv out") == success([
      "Vests, metric: 1 row by 3 columns, covering 99% of what the stock fits",
      "Wetsuits, metric: 1 row by 1 column, covering 100% of what the stock fits",
      "Vests, customary: 1 row by 3 columns, covering 93% of what the stock fits",
      "Wetsuits, customary: 1 row by 1 column, covering 83% of what the stock fits",
      "Vests: Nordhav Bob M is on 2 rows, 4 owned in all",
      "Wetsuits: Nordhav Bob M is on 2 rows, 3 owned in all",
      "Vests: some sizes leave gaps between whole numbers; see --close-gaps",
    ])
  })
}

test "rows are added up before gaps are closed and a chart is split" with scenarios {
  with_tool(() => {
    write_file(
      "stock.csv",
      packs.replace(",M,9,", ",M,7,") + "Packs,Fellgate,Ridge  50,M,2,18-19 in,32-37 in\n",
    )
    expect run_command("stock.csv out --sheets 3 --rows 1 --columns 1 --close-gaps") == success([
      "Packs, metric: 3 sheets, covering 72% of what the stock fits",
      "  Sheet 1, Torso under 45 cm: 1 row by 1 column",
      "  Sheet 2, Torso 45 to under 50 cm: 1 row by 1 column",
      "  Sheet 3, Torso 50 cm or more: 1 row by 1 column",
      "Packs, customary: 3 sheets, covering 99% of what the stock fits",
      "  Sheet 1, Torso under 17.5 in: 1 row by 1 column",
      "  Sheet 2, Torso 17.5 to under 19.5 in: 1 row by 1 column",
      "  Sheet 3, Torso 19.5 in or more: 1 row by 1 column",
      "Packs: Fellgate Ridge 50 M is on 2 rows, 9 owned in all",
    ])
  })
}

test "a mistake in a size's later row is reported by its own line" with scenarios {
  with_tool(() => {
    write_stock([
      "Wetsuits,Tidewell,Breaker,M,6,170-180 cm,65-78 kg",
      "Wetsuits,Tidewell,Breaker,M,4,170-180 cm,65-78 kg",
      "Wetsuits,Tidewell,Breaker,M,-2,170-180 cm,65-78 kg",
    ])
    expect run_command("stock.csv out")
      == failure(1, "stock.csv:4: owned is -2, but has to be a whole number, 0 or more")
  })
}

test "feet with a decimal point are refused" with scenarios {
  with_tool(() => {
    write_stock([
      `Wetsuits,Tidewell,Breaker,M,5,5'7"-5'10",150-170 lb`,
      "Wetsuits,Tidewell,Breaker,L,5,5.10-6.2 ft,170-190 lb",
    ])
    expect run_command("stock.csv out") == failure(
      1,
      `stock.csv:3: Height is 5.10-6.2 ft: feet have to be whole: write 5'10" or 70 in`,
    )
    expect read_file("out/charts-customary.html") is none
  })
}

test "a first row that's joined to the headings is refused" with scenarios {
  with_tool(() => {
    (start, line_end, line) = each(("", "", 1), ("\n", "\r", 2))
    write_file(
      "stock.csv",
      "{start}gear,maker,model,size,owned,Height,Weight,Torso,Hips{line_end}"
        + "Wetsuits,Tidewell,Breaker,M,6,170-180 cm,65-78 kg\n"
        + "Wetsuits,Tidewell,Breaker,M,4,170-180 cm,65-78 kg\n",
    )
    expect run_command("stock.csv out") == failure(
      1,
      "stock.csv:{line}: 170-180 cm is among the headings: each row needs a line of its own",
    )
    expect read_file("out/rack-tags.html") is none
  })
}

test "a curly apostrophe doesn't make a size its own fallback" with scenarios {
  with_tool(() => {
    write_stock([
      "Wetsuits,O'Neill,Reactor,M,4,170-180 cm,65-78 kg",
      "Wetsuits,O’Neill,Reactor,M,6,170-180 cm,65-78 kg",
      "Wetsuits,Tidewell,Breaker,M,3,170-180 cm,65-78 kg",
    ])
    expect run_command("stock.csv out") == success([
      "Wetsuits, metric: 1 row by 1 column, covering 100% of what the stock fits",
      "Wetsuits, customary: 1 row by 1 column, covering 83% of what the stock fits",
      "Wetsuits: O'Neill Reactor M is on 2 rows, 10 owned in all",
    ])
    expect page_text("rack-tags").count(`<div class="tag">`) == 2
    expect page_text("rack-tags").contains("Wetsuits · 10 owned")
    expect page_text("charts-metric")
      .contains("O&#39;Neill Reactor <b>M</b></div><div class='fallback'>or Tidewell Breaker <b>M")
  })
}

test "--close-gaps goes by a model's sizes, whichever dash its name has" with scenarios {
  with_tool(() => {
    write_file(
      "stock.csv",
      "gear,maker,model,size,owned,Torso,Hips\n"
        + "Women’s packs,Fellgate,Ridge–X,S,5,16-17 in,26-40 in\n"
        + "Women's packs,Fellgate,Ridge-X,M,9,18-19 in,26-40 in\n"
        + "Women's packs,Fellgate,Ridge-X,S,2,16-17 in,26-40 in\n",
    )
    expect run_command("stock.csv out --close-gaps") == success([
      "Women’s packs, metric: 3 rows by 1 column, covering 75% of what the stock fits",
      "Women’s packs, customary: 2 rows by 1 column, covering 100% of what the stock fits",
      "Women’s packs: Fellgate Ridge–X S is on 2 rows, 7 owned in all",
    ])
  })
}

test "a heading that ends with a unit is refused" with scenarios {
  with_tool(() => {
    write_file(
      "stock.csv",
      "gear,maker,model,size,owned,Height,Weight (kg)\n"
        + "Wetsuits,Tidewell,Breaker,M,4,170-180 cm,50-60 kg\n",
    )
    expect run_command("stock.csv out") == failure(
      1,
      "stock.csv:1: leave the unit out of Weight (kg), since both systems' charts print it",
    )
    expect read_file("out/charts-customary.html") is none
  })
}

test "other headings, whole feet and decimal inches are accepted" with scenarios {
  with_tool(() => {
    write_file(
      "stock.csv",
      "gear,maker,model,size,owned,Height,Weight in boots,Foot\n"
        + "Wetsuits,Tidewell,Breaker,One,4,5-6 ft,100-200 lb,\n"
        + "Waders,Nordhav,Ford,M,3,5'6.5\"-6'0.5\",,9.5-10.5 in\n",
    )
    expect run_command("stock.csv out") == success([
      "Wetsuits, metric: 1 row by 1 column, covering 92% of what the stock fits",
      "Waders, metric: 1 row by 1 column, covering 38% of what the stock fits",
      "Wetsuits, customary: 1 row by 1 column, covering 100% of what the stock fits",
      "Waders, customary: 1 row by 1 column, covering 100% of what the stock fits",
    ])
  })
}

test "a row with its ranges swapped is blamed, and the next one isn't" with scenarios {
  with_tool(() => {
    write_stock([
      "Wetsuits,Tidewell,Breaker,M,4,65-78 kg,170-180 cm",
      "Wetsuits,Tidewell,Breaker,L,4,180-190 cm,78-92 kg",
    ])
    expect run_command("stock.csv out")
      == failure(1, "stock.csv:2: Height is 65-78 kg, which is a weight")
  })
}

test "a tie in a row that says under goes to the earlier row of the file" with scenarios {
  with_tool(() => {
    write_stock([
      "Wetsuits,Tidewell,Breaker,L,5,170-180 cm,60-70 kg",
      "Wetsuits,Tidewell,Breaker,M,5,165-175 cm,60-70 kg",
    ])
    expect run_command("stock.csv out") == success([
      "Wetsuits, metric: 3 rows by 1 column, covering 100% of what the stock fits",
      "Wetsuits, customary: 3 rows by 1 column, covering 88% of what the stock fits",
    ])
    row = page_text("charts-metric").lines().first_where(line => line.contains("170 to under 175"))
      else panic("the sizes should share a row")
    expect row.contains("<b>L</b></div><div class='fallback'>or Tidewell Breaker <b>M</b>")
  })
}

test "the largest total can be charted" with scenarios {
  with_tool(() => {
    half = "Wetsuits,Tidewell,Breaker,M,{1 << 55},170-180 cm,65-78 kg"
    write_stock([half, half])
    expect run_command("stock.csv out") == success([
      "Wetsuits, metric: 1 row by 1 column, covering 100% of what the stock fits",
      "Wetsuits, customary: 1 row by 1 column, covering 83% of what the stock fits",
      "Wetsuits: Tidewell Breaker M is on 2 rows, 72,057,594,037,927,936 owned in all",
    ])
  })
}

test "gear that can't be charted says why" with scenarios {
  with_tool(() => {
    write_file(
      "odd.csv",
      header + "Gone,A,B,M,0,160-170 cm,55-70 kg\nThin,A,B,M,1,160-160.5 cm,55-70 kg\n",
    )
    expect run_command("odd.csv out").stdout.lines()[..2]
      == ["Gone, metric: none in stock", "Thin, metric: every size's range is too narrow to chart"]
  })
}

test "a bad stock file leaves the old pages alone" with scenarios {
  with_tool(() => {
    _ = run_command("stock.csv out")
    before = page_text("charts-metric")
    write_file("stock.csv", two_suits + "Wetsuits,Tidewell,Breaker,L,,180-190 cm,75-90 kg\n")
    expect run_command("stock.csv out") == failure(1, "stock.csv:4: the owned column is blank")
    write_file("stock.csv", [0xff, 0xfe])
    expect run_command("stock.csv out") == failure(1, "stock.csv: save this file as CSV UTF-8")
    expect page_text("charts-metric") == before
  })
}

test "a wrong command line exits with 2" with scenarios {
  with_tool(() => {
    expect run_command("missing.csv out") == failure(2, "missing.csv: no such file or folder")
    expect run_command("stock.csv").exit_code == 2
    expect run_command("stock.csv out --rows 0").exit_code == 2
    expect run_command("stock.csv out --sheets {each(0, -1)}").exit_code == 2
    expect run_command("stock.csv out --min-gain 101").exit_code == 2
  })
}

test "the stock file is never overwritten" with scenarios {
  with_tool(() => {
    (folder, prefix) = each((".", ""), ("out", "out/"))
    name = "{prefix}{page_names[each(0..5)]}.html"
    write_file(name, two_suits)
    expect run_command("{name} {folder}")
      == failure(2, "{name}: one of the pages would replace this file")
    expect read_file(name) == two_suits
  })
}

test "a folder that can't be written exits with 3" with scenarios {
  with_tool(() => {
    write_file("out", "a file")
    result = run_command("stock.csv out")
    expect result.exit_code == 3 and result.stdout == ""
    expect result.stderr.starts_with("fitting-charts: not every page was saved: out")
  })
}

test "if the disk fails, each page is old or new, and the exit code says so" with scenarios {
  with_tool(() => {
    _ = run_command("stock.csv out")
    wanted = page_names.map(name => page_text(name))
    _ = run_command("stock.csv out --rows 1")
    before = page_names.map(name => page_text(name))
    write_file("out/notes.txt", "mine")

    // A run makes some 30 changes to the disk, and each fails in turn.
    scenarios.main_host().edit_disk(disk => { disk.failing_changes = [each(0..40)] })
    exit_code = run_command("stock.csv out").exit_code
    after = page_names.map(name => page_text(name))
    expect exit_code == 3 or (exit_code == 0 and after == wanted)
    for at, text in after { expect text == before[at] or text == wanted[at] }
    expect read_file("out/notes.txt") == "mine"
  })
}

test "two runs at once leave all of one run's pages" with scenarios {
  with_tool(() => check_concurrent("stock.csv out", "stock.csv out --rows 1"))
}
