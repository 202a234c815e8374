// Reads the manager's spreadsheet, which has one or more rows for each size of each model.
import ./keys { SizeKey }
import ./stock { Gear }
import ./stock_file/cells { Row, Table }
import ./stock_file/headings { Headings }
import ./stock_file/mistakes { Mistake, Mistakes, only_mistake }
import ./stock_file/purchase { Purchase }
import ./stock_file/rules {
  has_distinct_names, makes_sense, purchase_count, total_owned, written_count, written_total,
}
import ./stock_file/tally { Tally }

fn add_row(edit so_far: Tally, row: Row, columns: Headings) {
  claim if succeeds {
    every gear_key: Text, size: SizeKey {
      total_owned(gear_key, size, so_far.stock())
        == total_owned(gear_key, size, (old so_far).stock())
          + written_count(gear_key, size, columns.names, row.cells)
    }
  }

  so_far.add(Purchase(row, columns))
}

// Returns each kind of gear, and each of its sizes, in the order of their first rows.
pub fn parse(text: Str) -> List<Gear> {
  claim if succeeds {
    every gear in result { has_distinct_names(gear) }
  }

  claim if succeeds {
    every gear in result { makes_sense(gear.row) and makes_sense(gear.column) }
  }

  // No row is passed over: each one under the headings is counted toward a size.
  claim if succeeds { purchase_count(result) == cells.split(text).rows.size }

  // Every piece of gear is counted exactly once, and toward the size that its row names.
  claim if succeeds {
    every gear_key: Text, size: SizeKey {
      total_owned(gear_key, size, result)
        == written_total(gear_key, size, cells.split(text).header.cells, cells.split(text).rows)
    }
  }

  Table { header, rows } = cells.split(text)
  columns = Headings(header.line, header.cells)
  if rows.is_empty() {
    fail only_mistake(header.line, "there are no sizes under the headings")
  }

  var so_far = Tally(), all = List<Mistake>()
  for done, row in rows {
    invariant if all.is_empty() { purchase_count(so_far.stock()) == done }
    invariant if all.is_empty() {
      every gear_key: Text, size: SizeKey {
        total_owned(gear_key, size, so_far.stock())
          == written_total(gear_key, size, header.cells, rows[..done])
      }
    }

    add_row(edit so_far, row, columns) catch mistake { all.push(mistake) }
  }

  if not all.is_empty() { fail Mistakes { all } }
  so_far.stock()
}
