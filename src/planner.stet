// Makes each chart. It decides how many sheets are worth using, and leaves the splits to the drafts
// module, the lines to layout, and any sheets that are left over to spare_sheets.
import ./chart { Chart }
import ./drafts { Draft, Drafts, keeps_to, total_score }
import ./layout { Fit, Limits, Steps }
import ./region { Span }
import ./scale { Scale, System }
import ./spare_sheets { Sizes }
import ./stock { Gear, Item }

pub type SheetCount = Int where it >= 1, "has to be at least 1"

spec fn holds_step(span: Span, scale: Scale, line: Int) -> Bool {
  span.low <= line * scale.step and (line + 1) * scale.step <= span.high
}

spec fn holds_a_step(span: Span, scale: Scale) -> Bool {
  any line: Size { holds_step(span, scale, line) }
}

fn whole_steps(span: Span, scale: Scale) -> Steps? {
  claim (result is not none) == holds_a_step(span, scale)

  low = span.low.ceil_div(scale.step)
  high = span.high / scale.step
  prove if low < high { holds_step(span, scale, low) }
  if low < high { Steps { low, high } } else { none }
}

// The size is in stock, and fits all of some cell that's one step each way.
spec fn can_be_charted(item: Item, row_scale: Scale, column_scale: Scale) -> Bool {
  item.owned > 0
    and holds_a_step(item.fit.row, row_scale)
    and holds_a_step(item.fit.column, column_scale)
}

fn fit_of(item: Item, row_scale: Scale, column_scale: Scale, most_owned: Size) -> Fit? {
  claim (result is not none) == can_be_charted(item, row_scale, column_scale)

  if not item.is_in_stock() { return none }
  Fit {
    along: try whole_steps(item.fit.row, row_scale),
    across: try whole_steps(item.fit.column, column_scale),
    depth: (item.owned * 100).ceil_div(most_owned),
  }
}

// A further sheet has to raise the score by more than the minimum gain. Some sizes only gain from a
// split on each side of them, so where one sheet doesn't, two may by raising it that much twice.
fn by_gain(edit drafts: Drafts, most_sheets: SheetCount) -> List<Draft> {
  claim result.size <= most_sheets and keeps_to(result, drafts.limits)

  var chosen: List<Draft> = [drafts.one_sheet()]
  var to_beat = total_score(chosen), next = chosen
  while next.size < min(most_sheets, chosen.size + 2) {
    to_beat += drafts.limits.gain_on(to_beat)
    next = drafts.one_more(next) else break
    if total_score(next) > to_beat {
      to_beat = total_score(next)
      chosen = next
    }
  }

  chosen
}

// Returns none if no size in stock fits even the smallest cell.
pub fn plan(gear: Gear, system: System, limits: Limits, most_sheets: SheetCount) -> Chart? {
  claim if result is some(planned) { planned.items == gear.items }
  claim if result is some(planned) { planned.sheets.size <= most_sheets }

  // Each sheet keeps to --rows and --columns, and is in this system's units.
  claim if result is some(planned) {
    every sheet in planned.sheets {
      sheet.rows.bands.size <= limits.rows and sheet.columns.bands.size <= limits.columns
    }
  }

  claim if result is some(planned) {
    every sheet in planned.sheets {
      sheet.rows.scale == gear.row.scale(system)
        and sheet.columns.scale == gear.column.scale(system)
    }
  }

  claim (result is not none) == any item in gear.items {
    can_be_charted(item, gear.row.scale(system), gear.column.scale(system))
  }

  row_scale = gear.row.scale(system)
  column_scale = gear.column.scale(system)
  most_owned = gear.items.map(item => item.owned).max() else return none
  fits = gear.items.map(item => fit_of(item, row_scale, column_scale, most_owned))
  if fits.all(fit => fit is none) { return none }

  var drafts = Drafts(fits.filter_map(fit => fit), limits)
  sizes = Sizes { items: gear.items, fits, row_scale, column_scale }
  gainful = by_gain(edit drafts, most_sheets)
  chosen = spare_sheets.add(sizes, edit drafts, gainful, most_sheets)
  Chart(gear.items, row_scale, column_scale, chosen.map(draft => draft.grid))
}
