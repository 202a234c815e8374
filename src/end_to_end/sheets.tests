// The option --sheets.
import server/scenarios { run_command, write_file }
import ../main { has_edition, page_text, success, with_tool, write_stock }
import ./stocks { adult_and_child, breaker_one, wetsuits_and_vests }

fn number_after(line: Str, words: Str) -> Int {
  rest = line.cut_text(words).1 else panic("the line should say {words}")
  rest[..rest.skip(0, ascii_set("0123456789"))].to_int() else panic("a number should follow")
}

test "a size that's clear of the other sheets gets one of its own" with scenarios {
  with_tool(() => {
    write_file("stock.csv", adult_and_child)
    expect run_command("stock.csv out --sheets 5") == success([
      "Wetsuits, metric: 2 sheets, covering 100% of what the stock fits",
      "  Sheet 1, Height under 150 cm: 1 row by 1 column",
      "  Sheet 2, Height 150 cm or more: 1 row by 1 column",
      "Wetsuits, customary: 2 sheets, covering 95% of what the stock fits",
      `  Sheet 1, Height under 4'11.5": 1 row by 1 column`,
      `  Sheet 2, Height 4'11.5" or more: 1 row by 1 column`,
    ])
    expect page_text("charts-metric").contains(">110 to 120 cm<")
  })
}

test "a sheet is cut in two around a size that it passes over" with scenarios {
  with_tool(() => {
    write_stock([
      breaker_one,
      "Wetsuits,Tidewell,Minnow,4,10,100-110 cm,18-20 kg",
      "Wetsuits,Tidewell,Minnow,8,10,120-130 cm,18-20 kg",
      "Wetsuits,Tidewell,Minnow,6,10,113-116 cm,30-31 kg",
    ])
    expect run_command("stock.csv out --sheets 4 --columns 1") == success([
      "Wetsuits, metric: 4 sheets, covering 100% of what the stock fits",
      "  Sheet 1, Height under 113 cm: 1 row by 1 column",
      "  Sheet 2, Height 113 to under 120 cm: 1 row by 1 column",
      "  Sheet 3, Height 120 to under 150 cm: 1 row by 1 column",
      "  Sheet 4, Height 150 cm or more: 1 row by 1 column",
      "Wetsuits, customary: 4 sheets, covering 95% of what the stock fits",
      `  Sheet 1, Height under 3'8.5": 1 row by 1 column`,
      `  Sheet 2, Height 3'8.5" to under 3'11.5": 1 row by 1 column`,
      `  Sheet 3, Height 3'11.5" to under 4'11.5": 1 row by 1 column`,
      `  Sheet 4, Height 4'11.5" or more: 1 row by 1 column`,
    ])
    expect has_edition("704157")
  })
}

test "each kind of gear is split separately" with scenarios {
  with_tool(() => {
    write_file("stock.csv", wetsuits_and_vests)
    expect run_command("stock.csv out --sheets 3") == success([
      "Wetsuits, metric: 2 sheets, covering 99% of what the stock fits",
      "  Sheet 1, Height under 150 cm: 2 rows by 2 columns",
      "  Sheet 2, Height 150 cm or more: 1 row by 1 column",
      "Vests, metric: 1 row by 3 columns, covering 99% of what the stock fits",
      "Wetsuits, customary: 2 sheets, covering 95% of what the stock fits",
      `  Sheet 1, Height under 4'11.5": 3 rows by 3 columns`,
      `  Sheet 2, Height 4'11.5" or more: 1 row by 1 column`,
      "Vests, customary: 1 row by 3 columns, covering 93% of what the stock fits",
      "Vests: some sizes leave gaps between whole numbers; see --close-gaps",
    ])
  })
}

test "a last row that reaches the split says under" with scenarios {
  with_tool(() => {
    write_stock([
      "Wetsuits,Tidewell,Breaker,XS,3,150-163 cm,45-56 kg",
      "Wetsuits,Tidewell,Breaker,S,6,160-172 cm,55-68 kg",
      "Wetsuits,Tidewell,Breaker,M,10,170-181 cm,67-79 kg",
      "Wetsuits,Tidewell,Breaker,L,8,179-190 cm,78-92 kg",
    ])
    expect run_command("stock.csv out --sheets 2 --rows 2 --columns 2") == success([
      "Wetsuits, metric: 2 sheets, covering 84% of what the stock fits",
      "  Sheet 1, Height under 172 cm: 2 rows by 2 columns",
      "  Sheet 2, Height 172 cm or more: 2 rows by 2 columns",
      "Wetsuits, customary: 2 sheets, covering 77% of what the stock fits",
      `  Sheet 1, Height under 5'7": 2 rows by 2 columns`,
      `  Sheet 2, Height 5'7" or more: 2 rows by 2 columns`,
    ])
    [_, first, second] =
      page_text("charts-metric").split_text("<section>").list() else panic("two sheets")
    expect first.contains("Sheet 1 of 2") and first.contains(">160 to under 172 cm<")
    expect second.contains("Sheet 2 of 2") and second.contains("<footer>Edition ")
  })
}

test "a further sheet has to gain more than the minimum" with scenarios {
  with_tool(() => {
    write_stock([
      "Wetsuits,Tidewell,Breaker,S,5,150-170 cm,50-80 kg",
      "Wetsuits,Tidewell,Breaker,M,5,170-190 cm,50-81 kg",
    ])
    expect run_command("stock.csv out --sheets 2 --columns 1") == success([
      "Wetsuits, metric: 2 rows by 1 column, covering 98% of what the stock fits",
      "Wetsuits, customary: 3 rows by 1 column, covering 89% of what the stock fits",
    ])
    expect run_command("stock.csv out --sheets 2 --columns 1 --min-gain 1") == success([
      "Wetsuits, metric: 2 sheets, covering 100% of what the stock fits",
      "  Sheet 1, Height under 170 cm: 1 row by 1 column",
      "  Sheet 2, Height 170 cm or more: 1 row by 1 column",
      "Wetsuits, customary: 2 sheets, covering 90% of what the stock fits",
      `  Sheet 1, Height under 5'7": 1 row by 1 column`,
      `  Sheet 2, Height 5'7" or more: 1 row by 1 column`,
    ])
  })
}

test "the sheets that are allowed go where they score most" with scenarios {
  with_tool(() => {
    write_file(
      "stock.csv",
      "gear,maker,model,size,owned,Weight with pack,Boot length\n"
        + "Snowshoes,Nordhav,Drift,Kids,5,15-30 kg,18-23 cm\n"
        + "Snowshoes,Nordhav,Drift,22,8,35-65 kg,23-29 cm\n"
        + "Snowshoes,Nordhav,Drift,30,7,75-115 kg,29-36 cm\n",
    )
    expect run_command("stock.csv out --sheets 2 --rows 1 --columns 1") == success([
      "Snowshoes, metric: 2 sheets, covering 85% of what the stock fits, leaving off 1 size",
      "  Sheet 1, Weight with pack under 75 kg: 1 row by 1 column",
      "  Sheet 2, Weight with pack 75 kg or more: 1 row by 1 column",
      "Snowshoes, customary: 2 sheets, covering 67% of what the stock fits, leaving off 1 size",
      "  Sheet 1, Weight with pack under 166 lb: 1 row by 1 column",
      "  Sheet 2, Weight with pack 166 lb or more: 1 row by 1 column",
    ])
  })
}

test "three sheets hold most of a real stock" with scenarios {
  set_time_limit(120s)
  with_tool(() => {
    write_stock([
      `Wetsuits,A,Reactor,XS,3,5'6"-5'8",125-140 lb`,
      `Wetsuits,A,Reactor,S,6,5'7"-5'9",135-155 lb`,
      `Wetsuits,A,Reactor,MS,2,5'6.5"-5'8.5",145-165 lb`,
      `Wetsuits,A,Reactor,M,12,5'9"-5'11",150-170 lb`,
      `Wetsuits,A,Reactor,MT,4,6'0"-6'2",160-180 lb`,
      `Wetsuits,A,Reactor,LS,3,5'7.5"-5'9.5",160-180 lb`,
      `Wetsuits,A,Reactor,L,12,5'10"-6'0",170-190 lb`,
      `Wetsuits,A,Reactor,LT,4,6'1"-6'3",180-200 lb`,
      `Wetsuits,A,Reactor,XL,8,5'11"-6'1",190-210 lb`,
      `Wetsuits,A,Reactor,XXL,4,6'0"-6'2",210-230 lb`,
      "Wetsuits,B,Dawn,S,5,168-173 cm,61-70 kg",
      "Wetsuits,B,Dawn,M,8,173-180 cm,68-77 kg",
      "Wetsuits,B,Dawn,L,8,178-185 cm,77-86 kg",
      "Wetsuits,B,Dawn,XL,5,183-191 cm,86-95 kg",
      `Wetsuits,C,Wave W,4,3,5'2"-5'4",100-115 lb`,
      `Wetsuits,C,Wave W,6,5,5'3"-5'5",110-125 lb`,
      `Wetsuits,C,Wave W,8,6,5'5"-5'7",120-135 lb`,
      `Wetsuits,C,Wave W,10,6,5'6"-5'8",130-145 lb`,
      `Wetsuits,C,Wave W,12,4,5'7"-5'9",140-155 lb`,
      "Wetsuits,D,Grom,8,4,124-132 cm,23-29 kg",
      "Wetsuits,D,Grom,10,4,132-142 cm,28-35 kg",
      "Wetsuits,D,Grom,12,4,142-150 cm,34-43 kg",
      "Wetsuits,D,Grom,14,4,150-160 cm,41-52 kg",
      "Wetsuits,E,Base,M,5,170-178 cm,65-75 kg",
      "Wetsuits,E,Base,L,5,176-184 cm,75-85 kg",
      "Wetsuits,E,Base,XXL,2,186-196 cm,95-110 kg",
    ])
    expect run_command("stock.csv out --sheets 1") == success([
      "Wetsuits, metric: 8 rows by 7 columns, covering 50% of what the stock fits, leaving off 18 sizes",
      "Wetsuits, customary: 8 rows by 7 columns, covering 43% of what the stock fits, leaving off 14 sizes",
    ])

    lines = run_command("stock.csv out --sheets 3").stdout
      .lines()
      .filter(line => line.starts_with("Wetsuits"))
    expect lines.size == 2
    for line in lines {
      expect number_after(line, "covering ") >= 80 and number_after(line, "leaving off ") <= 8
    }
  })
}
