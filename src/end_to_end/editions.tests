// The code that tells one run's pages from another's.
import server/scenarios { run_command }
import ../main { has_edition, page_names, page_text, with_tool }

// Charts on the wall carry these codes, so a change to one would make them all look out of date.
test "each choice of options has its own edition code, which never changes" with scenarios {
  with_tool(() => {
    (options, code) = each(
      ("", "bb01c9"),
      ("--sheets 1", "bb01c9"),
      ("--sheets 2", "469a74"),
      ("--close-gaps", "ac1c4e"),
      ("--sheets 1000 --close-gaps", "c6861e"),
      ("--rows 1200 --columns 9", "91561d"),
      ("--min-gain 0", "0e9b82"),
      ("--min-gain 0.5", "5a1ef3"),
      ("--min-gain 100", "5a346a"),
    )
    expect run_command("stock.csv out {options}").exit_code == 0
    expect has_edition(code)
  })
}

test "the options limit a chart's size, and change its edition" with scenarios {
  with_tool(() => {
    footer = "<footer>Edition bb01c9</footer>"
    _ = run_command("stock.csv out")
    expect page_text("charts-metric").contains(footer)
    expect run_command("stock.csv out --rows 2 --columns 1").stdout
      .starts_with("Wetsuits, metric: 1 row by 1 column, covering 50% ")
    expect not page_text("charts-metric").contains(footer)
  })
}

test "--close-gaps changes the edition, even with no gap to close" with scenarios {
  with_tool(() => {
    _ = run_command("stock.csv out")
    before = page_names.map(name => page_text(name))
    _ = run_command("stock.csv out --close-gaps")
    for at, name in page_names { expect page_text(name) != before[at] }
  })
}

test "--sheets changes the edition only if it's above 1" with scenarios {
  with_tool(() => {
    _ = run_command("stock.csv out")
    before = page_names.map(name => page_text(name))
    _ = run_command("stock.csv out --sheets 1")
    expect page_names.map(name => page_text(name)) == before
    _ = run_command("stock.csv out --sheets 2")
    for at, name in page_names { expect page_text(name) != before[at] }
  })
}
