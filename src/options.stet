// What the manager can choose about a run's charts, and the edition code that tells runs apart.
import codec
import sha256
import ./layout { Limits }
import ./planner { SheetCount }

// `limits` are for each sheet by itself.
pub data Options { limits: Limits, most_sheets: SheetCount, close_gaps: Bool }

// Staff compare codes to spot an out-of-date chart, so the same stock and options have to give the
// same code in every version of the program. That's why this text can't be tidied, and doesn't come
// from how a type prints. `--sheets` and `--close-gaps` are newer than the first codes, so they
// only appear when they're used. Add any further option in the same way.
fn Options.edition_text(self) -> Text {
  sheets = if @most_sheets > 1 { "--sheets {@most_sheets} " } else { "" }
  gaps = if @close_gaps { "--close-gaps " } else { "" }
  limits = "rows: {@limits.rows}, columns: {@limits.columns}, min_gain: {@limits.min_gain}"
  "{sheets}{gaps}Limits \{ {limits} }"
}

// A short code that changes with the stock file or the options.
pub fn Options.edition(self, stock_text: Str) -> Text {
  codec.hex(sha256.sha256("{@edition_text()} {stock_text}")[..3])
}
