// fitting-charts STOCK FOLDER [--rows N] [--columns N] [--sheets N] [--min-gain PERCENT]
//   [--close-gaps]
import cli
import io
import printf
import system
import ./layout { BandCount, Limits, MinGain }
import ./options { Options }
import ./printout { File }
import ./planner { SheetCount }
import ./stock_file

// Makes a rental counter's fitting charts from STOCK, and saves them in FOLDER.
//
// STOCK is a CSV file with one or more rows for each size. Its columns are gear, maker, model, size
// and owned, and one for each measurement, which holds a range such as 170-178 cm or 150-170 lb.
data Arguments {
  stock: cli.File,
  folder: cli.File,
  rows: BandCount = 8,  // the most rows that a sheet may have
  columns: BandCount = 7,  // the most columns that a sheet may have
  sheets: SheetCount = 1,  // the most sheets that a chart may take
  min_gain: MinGain = 2,  // drop a row, a column or a sheet that adds no more than this
  close_gaps: Bool,  // let a model's sizes meet between whole numbers, as in 16-17 and 18-19 in
}

Arguments is cli.Cli {
  stock as "STOCK", folder as "FOLDER", min_gain as "--min-gain PERCENT"
}

fn Arguments.options(self) -> Options {
  limits = Limits { rows: @rows, columns: @columns, min_gain: @min_gain }
  Options { limits, most_sheets: @sheets, close_gaps: @close_gaps }
}

const exit_bad_stock: u8 = 1
const exit_cannot_start: u8 = 2
const exit_cannot_save: u8 = 3

fn report(exit_code: u8, message: Str) -> u8 {
  io.report(exit_code, "fitting-charts: {system.unquoted_line(message)}")
}

fn would_replace(stock: Path, folder: Path, files: [File]) -> Bool {
  files.any(file => io.is_same_file(stock, "{folder}/{file.name}"))
}

// The lock keeps two runs from leaving some files of each.
fn save(folder: Path, files: [File]) {
  // It doesn't succeed without a save for every page.
  claim if succeeds { io.save.calls.size == files.size }

  io.make_folders(folder)
  _lock = io.lock("{folder}/")
  for file in files { io.save("{folder}/{file.name}", file.contents.text()) }
}

fn main() -> u8 {
  // A run that's refused saves nothing, and one that couldn't save a page says so.
  claim if result == exit_bad_stock or result == exit_cannot_start { io.save never called }
  claim if save failed _ or io.save failed _ { result == exit_cannot_save }

  // Pages are saved only after the check that none is the stock file. Nothing is moved or removed.
  claim before io.save(_, _) { would_replace returned false }
  claim never uses files except [files.read, io.make_folders, io.lock, io.save]

  // The pages are made from the stock as it was read, and gaps are closed just when that's asked
  // for.
  claim before printout.make(stock, options, _) {
    any stock_file.parse(_) returned parsed { stock == parsed }
      and any cli.read<Arguments>(_, _, _, _, _) returned asked {
        options.close_gaps == asked.close_gaps
      }
  }

  arguments = cli.read<Arguments>("fitting-charts") catch e { return cli.report(e) }
  name = arguments.stock.text()
  bytes = io.read(arguments.stock.path()) catch e {
    return report(exit_cannot_start, "{e.unquoted()}")
  }

  text = bytes.utf8() else return report(exit_bad_stock, "{name}: save this file as CSV UTF-8")
  stock = stock_file.parse(text) catch e {
    for mistake in e.all {
      _ = report(exit_bad_stock, "{name}:{mistake.line}: {mistake.message}")
    }

    return exit_bad_stock
  }

  options = arguments.options()
  made = printout.make(stock, options, options.edition(text))
  folder = arguments.folder.path()
  {
    if would_replace(arguments.stock.path(), folder, made.files) {
      return report(exit_cannot_start, "{name}: one of the pages would replace this file")
    }

    save(folder, made.files)
  } catch e {
    return report(exit_cannot_save, "not every page was saved: {e.unquoted()}")
  }

  for line in made.summary { Console.print(printf.replace_control_chars(line)) }
  Console.print(
    "Saved in {arguments.folder.text()}: {made.files.map(file => file.name).join(", ")}"
  )
  0
}
