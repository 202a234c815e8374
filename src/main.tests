// These tests run the real main on a simulated machine. This file has the helpers for that, and the
// tests of the command line and of saving. The rest are in end_to_end/, by subject.
import server/scenarios { CommandResult, check_concurrent, read_file, run_command, write_file }
import ./end_to_end/stocks { header, two_suits }

const saved = "Saved in out: charts-metric.html, charts-customary.html, rack-tags.html, "
  + "nothing-fits.html, lost-coverage.html\n"

pub const page_names: List<Text> = [
  "charts-metric", "charts-customary", "rack-tags", "nothing-fits", "lost-coverage",
]

pub fn with_tool(scene: fn()) {
  scenarios.run(main, autostart: false, files: [("stock.csv", two_suits)], scene)
}

pub fn write_stock(rows: [Text]) { write_file("stock.csv", "{header}{rows.join("\n")}\n") }

pub fn success(summary: [Text]) -> CommandResult {
  CommandResult { stdout: "{summary.join("\n")}\n{saved}" }
}

pub fn failure(exit_code: u8, message: Str) -> CommandResult {
  CommandResult { exit_code, stderr: "fitting-charts: {message}\n" }
}

pub fn page_text(name: Str) -> Text {
  read_file("out/{name}.html") else panic("it should be saved")
}

pub fn has_edition(code: Str) -> Bool {
  page_names.all(name => page_text(name).contains("<footer>Edition {code}</footer>"))
}

test "it saves every page, and sums up the charts" with scenarios {
  with_tool(() => {
    expect run_command("stock.csv out") == CommandResult {
      stdout: "Wetsuits, metric: 2 rows by 3 columns, covering 99% of what the stock fits\n"
        + "Wetsuits, customary: 3 rows by 3 columns, covering 86% of what the stock fits\n"
        + saved,
    }

    expect page_text("charts-metric").contains("160 to under 170 cm")
    expect page_text("charts-customary").contains("122 to under 144 lb")
    expect page_text("rack-tags").contains("Wetsuits · 3 owned")
    expect page_text("nothing-fits").contains("<td>over 180 cm</td><td>any</td>")
    expect page_text("lost-coverage").contains("<td>exactly 170 cm</td><td>55 to under 65 kg</td>")
  })
}

test "a bad stock file leaves the old pages alone" with scenarios {
  with_tool(() => {
    _ = run_command("stock.csv out")
    before = page_text("charts-metric")
    write_file("stock.csv", two_suits + "Wetsuits,Tidewell,Breaker,L,,180-190 cm,75-90 kg\n")
    expect run_command("stock.csv out") == failure(1, "stock.csv:4: the owned column is blank")
    write_file("stock.csv", [0xff, 0xfe])
    expect run_command("stock.csv out") == failure(1, "stock.csv: save this file as CSV UTF-8")
    expect page_text("charts-metric") == before
  })
}

test "a wrong command line exits with 2" with scenarios {
  with_tool(() => {
    expect run_command("missing.csv out") == failure(2, "missing.csv: no such file or folder")
    expect run_command("stock.csv").exit_code == 2
    expect run_command("stock.csv out --rows 0").exit_code == 2
    expect run_command("stock.csv out --sheets {each(0, -1)}").exit_code == 2
    expect run_command("stock.csv out --min-gain 101").exit_code == 2
  })
}

test "the stock file is never overwritten" with scenarios {
  with_tool(() => {
    (folder, prefix) = each((".", ""), ("out", "out/"))
    name = "{prefix}{page_names[each(0..5)]}.html"
    write_file(name, two_suits)
    expect run_command("{name} {folder}")
      == failure(2, "{name}: one of the pages would replace this file")
    expect read_file(name) == two_suits
  })
}

test "a folder that can't be written exits with 3" with scenarios {
  with_tool(() => {
    write_file("out", "a file")
    result = run_command("stock.csv out")
    expect result.exit_code == 3 and result.stdout == ""
    expect result.stderr.starts_with("fitting-charts: not every page was saved: out")
  })
}

test "if the disk fails, each page is old or new, and the exit code says so" with scenarios {
  with_tool(() => {
    _ = run_command("stock.csv out")
    wanted = page_names.map(name => page_text(name))
    _ = run_command("stock.csv out --rows 1")
    before = page_names.map(name => page_text(name))
    write_file("out/notes.txt", "mine")

    // A run makes some 30 changes to the disk, and each fails in turn.
    scenarios.main_host().edit_disk(disk => { disk.failing_changes = [each(0..40)] })
    exit_code = run_command("stock.csv out").exit_code
    after = page_names.map(name => page_text(name))
    expect exit_code == 3 or (exit_code == 0 and after == wanted)
    for at, text in after { expect text == before[at] or text == wanted[at] }
    expect read_file("out/notes.txt") == "mine"
  })
}

test "two runs at once leave all of one run's pages" with scenarios {
  with_tool(() => check_concurrent("stock.csv out", "stock.csv out --rows 1"))
}
