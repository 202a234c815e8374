// Which stock files are accepted, and what a run says about the others.
import server/scenarios { read_file, run_command, write_file }
import ../main { failure, has_edition, success, with_tool, write_stock }
import ./stocks { breaker_m, one_box_lines }

test "a spreadsheet's export is read, whatever its habits" with scenarios {
  with_tool(() => {
    write_file(
      "stock.csv",
      "\u{feff}Size;Owned;Height;Weight;Model;Maker;GEAR\r\n"
        + "M;6;170-180 cm;65-78 kg;Breaker;Tidewell, Inc;Wetsuits\r\n"
        + ";;;;;;\r\n"
        + "m;4;1700-1800 mm;65-78 kg;Breaker\u{200b};Tidewell, Inc;Wetsuits\r\n",
    )
    expect run_command("stock.csv out") == success(
      one_box_lines + ["Wetsuits: Tidewell, Inc Breaker M is on 2 rows, 10 owned in all"]
    )
    expect has_edition("3a8c0c")
  })
}

test "other headings, whole feet and decimal inches are accepted" with scenarios {
  with_tool(() => {
    write_file(
      "stock.csv",
      "gear,maker,model,size,owned,Height,Weight in boots,Foot\n"
        + "Wetsuits,Tidewell,Breaker,One,4,5-6 ft,100-200 lb,\n"
        + "Waders,Nordhav,Ford,M,3,5'6.5\"-6'0.5\",,9.5-10.5 in\n",
    )
    expect run_command("stock.csv out") == success([
      "Wetsuits, metric: 1 row by 1 column, covering 92% of what the stock fits",
      "Waders, metric: 1 row by 1 column, covering 38% of what the stock fits",
      "Wetsuits, customary: 1 row by 1 column, covering 100% of what the stock fits",
      "Waders, customary: 1 row by 1 column, covering 100% of what the stock fits",
    ])
  })
}

test "a heading that ends with a unit is refused" with scenarios {
  with_tool(() => {
    write_file(
      "stock.csv",
      "gear,maker,model,size,owned,Height,Weight (kg)\n"
        + "Wetsuits,Tidewell,Breaker,M,4,170-180 cm,50-60 kg\n",
    )
    expect run_command("stock.csv out") == failure(
      1,
      "stock.csv:1: leave the unit out of Weight (kg), since both systems' charts print it",
    )
    expect read_file("out/charts-customary.html") is none
  })
}

test "a first row that's joined to the headings is refused" with scenarios {
  with_tool(() => {
    (start, line_end, line) = each(("", "", 1), ("\n", "\r", 2))
    write_file(
      "stock.csv",
      "{start}gear,maker,model,size,owned,Height,Weight,Torso,Hips{line_end}"
        + "{breaker_m(6)}\n"
        + "{breaker_m(4)}\n",
    )
    expect run_command("stock.csv out") == failure(
      1,
      "stock.csv:{line}: 170-180 cm is among the headings: each row needs a line of its own",
    )
    expect read_file("out/rack-tags.html") is none
  })
}

test "ditto marks that aren't quoted are refused" with scenarios {
  with_tool(() => {
    write_stock([
      breaker_m(6),
      `Wetsuits,",Breaker,L,4,178-185 cm,77-86 kg`,
      `Wetsuits,",Breaker,XL,2,185-190 cm,86-95 kg`,
    ])
    expect run_command("stock.csv out")
      == failure(1, "stock.csv:3: a quote isn't closed until a later row")
  })
}

test "feet with a decimal point are refused" with scenarios {
  with_tool(() => {
    write_stock([
      `Wetsuits,Tidewell,Breaker,M,5,5'7"-5'10",150-170 lb`,
      "Wetsuits,Tidewell,Breaker,L,5,5.10-6.2 ft,170-190 lb",
    ])
    expect run_command("stock.csv out") == failure(
      1,
      `stock.csv:3: Height is 5.10-6.2 ft: feet have to be whole: write 5'10" or 70 in`,
    )
    expect read_file("out/charts-customary.html") is none
  })
}

test "a row with its ranges swapped is blamed, and the next one isn't" with scenarios {
  with_tool(() => {
    write_stock([
      "Wetsuits,Tidewell,Breaker,M,4,65-78 kg,170-180 cm",
      "Wetsuits,Tidewell,Breaker,L,4,180-190 cm,78-92 kg",
    ])
    expect run_command("stock.csv out")
      == failure(1, "stock.csv:2: Height is 65-78 kg, which is a weight")
  })
}
