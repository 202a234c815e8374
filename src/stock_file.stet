// Reads the manager's spreadsheet, which has one or more rows for each size of each model.
import ./keys { PrintedKey, SizeKey, printed_size_key, size_key }
import ./names { name_key }
import ./region { Region, Span }
import ./stock { Gear, Item, Measurement }
import ./stock_file/cells { Table }
import ./stock_file/headings { FixedColumn, Headings }
import ./stock_file/mistakes { Mistake, Mistakes, only_mistake }
import ./stock_file/rules {
  column_at, count_in, count_of, has_distinct_names, makes_sense, row_count, total_owned,
  written_count, written_total,
}
import ./units

// A row may leave off its last cells, or run on past the headings.
data Row { line: Int, headings: read Headings, cells: [Text] }

fn Row.mistake(self, message: Str) -> Mistake { Mistake { line: @line, message } }

fn Row.required(self, column: FixedColumn) -> Text {
  claim if succeeds {
    column_at(column.name, @headings.names) is some(at)
      and at < @cells.size
      and result == @cells[at]
  }

  at = @headings.position(column)
  if at >= @cells.size or @cells[at].is_empty() {
    fail @mistake("the {column.name} column is blank")
  }

  @cells[at]
}

fn Row.owned(self) -> Size {
  claim if succeeds {
    column_at("owned", @headings.names) is some(at)
      and at < @cells.size
      and @cells[at].parse_digits(10) == result
  }

  text = @required(:owned)
  problem = @mistake("owned is {text}, but has to be a whole number, 0 or more")
  count = text.parse_digits(10) else fail problem
  Size.of(count) else fail problem
}

// Every column but the fixed ones is a measurement, and a row fills in those that apply to it.
fn Row.ranges(self) -> List<(Measurement, Span)> {
  claim if succeeds {
    every range in result { makes_sense(range.0) }
  }

  var ranges = List<(Measurement, Span)>()
  for at, cell in @cells {
    if cell.is_empty() { continue }
    (name, only) = match @headings.column(at) {
      :fixed => continue
      :unnamed => fail @mistake("{cell} is in a column that has no heading")
      :measurement(name, only) => (name, only)
    }

    range = units.parse_range(cell) catch e { fail @mistake("{name} is {cell}: {e}") }
    if only is some(dimension) and dimension != range.dimension {
      fail @mistake("{name} is {cell}, which is a {range.dimension.name}")
    }

    ranges.push((Measurement { name, dimension: range.dimension }, range.span))
  }

  ranges
}

// A size's first line in the file, and its position among its gear's items.
data Place { line: Int, at: Size }

// The stock that's been read so far. Its maps are keyed by `name_key`.
type Stock { gear: Map<Text, Gear> = Map(), places: Map<(Text, PrintedKey), Place> = Map() }
  claim every key, gear in @gear { key == name_key(gear.name) and has_distinct_names(gear) }
  claim every _, gear in @gear { makes_sense(gear.row) and makes_sense(gear.column) }
  claim every key, gear in @gear {
    every item in gear.items { @places.has((key, printed_size_key(item))) }
  }

fn described(measurement: Measurement) -> Text {
  "{measurement.name} (a {measurement.dimension.name})"
}

// Adds this row's item to the one at `place`, which has the same name on a chart.
fn Row.added_up(self, gear: Gear, place: Place, item: Item) -> Item {
  spec first = gear.items[place.at]

  // The harm to rule out: gear is counted under a name or a range that isn't its own.
  claim if succeeds {
    result.fit == item.fit and size_key(result) == size_key(item)
  }

  // The size keeps its spelling, and a row that agrees with it is only refused for its total.
  claim if succeeds {
    result == Item { ..first, owned: result.owned, row_count: result.row_count }
      and result.owned == first.owned + item.owned
      and result.row_count == first.row_count + item.row_count
  }

  claim succeeds
    == (size_key(item) == size_key(first)
      and item.fit == first.fit
      and first.owned + item.owned <= 1 << 56)

  so_far = gear.items[place.at]
  already = "{item.name()} is already on line {place.line}"
  if size_key(item) != size_key(so_far) {
    fail @mistake("{already}, but split differently into maker, model and size")
  }

  // A size has one tag and one name on the charts, so staff couldn't tell two fits apart.
  if item.fit != so_far.fit {
    measurement = if item.fit.row != so_far.fit.row { gear.row } else { gear.column }
    fail @mistake("{already}, with a different range for {measurement.name}")
  }

  owned = Size.of(so_far.owned + item.owned)
    else fail @mistake("this row makes the total for {item.name()} too large to count")
  Item { ..so_far, owned, row_count: so_far.row_count + item.row_count }
}

// What one row says.
data Purchase { gear: Text, down: Measurement, across: Measurement, item: Item }

fn Row.purchase(self) -> Purchase {
  claim if succeeds { makes_sense(result.down) and makes_sense(result.across) }
  claim if succeeds {
    result.item.row_count == 1 and every gear_key: Text, size: SizeKey {
      count_of(gear_key, size, result.gear, result.item)
        == written_count(gear_key, size, @headings.names, @cells)
    }
  }

  gear = @required(:gear)
  ranges = @ranges()
  [(down, row_span), (across, column_span)] =
    ranges else fail @mistake("fill in exactly two measurements, not {ranges.size}")
  item = Item {
    maker: @required(:maker),
    model: @required(:model),
    size: @required(:size),
    owned: @owned(),
    fit: Region { row: row_span, column: column_span },
  }

  Purchase { gear, down, across, item }
}

fn Stock.add(edit self, row: Row) {
  claim if succeeds {
    row_count(@gear.values()) == row_count((old @gear).values()) + 1
  }

  claim if succeeds {
    every gear_key: Text, size: SizeKey {
      total_owned(gear_key, size, @gear.values())
        == total_owned(gear_key, size, (old @gear).values())
          + written_count(gear_key, size, row.headings.names, row.cells)
    }
  }

  Purchase { gear: name, down, across, item } = row.purchase()
  spec named = name
  spec bought = item
  key = (name_key(name), printed_size_key(item))
  edit gear = @gear.get_or_insert(key.0, Gear { name, row: down, column: across, items: [] })
  if gear.row != down or gear.column != across {
    expected = "{described(gear.row)} and {described(gear.column)}"
    fail row.mistake("earlier rows of {gear.name} are measured by {expected}")
  }

  spec before = gear
  if @places.get(key) is some(place) {
    gear.items[place.at] = row.added_up(gear, place, item)
  } else {
    @places[key] = Place { line: row.line, at: gear.items.size }
    gear.items.push(item)
  }

  prove gear.items.sum(each => each.row_count) == before.items.sum(each => each.row_count) + 1
  prove every gear_key: Text, size: SizeKey {
    count_in(gear_key, size, gear)
      == count_in(gear_key, size, before) + count_of(gear_key, size, named, bought)
  }
}

// Returns each kind of gear, and each of its sizes, in the order of their first rows.
pub fn parse(text: Str) -> List<Gear> {
  claim if succeeds {
    every gear in result { has_distinct_names(gear) }
  }

  claim if succeeds {
    every gear in result { makes_sense(gear.row) and makes_sense(gear.column) }
  }

  // No row is passed over: each one under the headings is counted toward a size.
  claim if succeeds { row_count(result) == cells.split(text).rows.size }

  // Every piece of gear is counted exactly once, and toward the size that its row names.
  claim if succeeds {
    every gear_key: Text, size: SizeKey {
      total_owned(gear_key, size, result)
        == written_total(gear_key, size, cells.split(text).header.cells, cells.split(text).rows)
    }
  }

  Table { header, rows } = cells.split(text)
  checked = Headings(header.line, header.cells)
  if rows.is_empty() {
    fail only_mistake(header.line, "there are no sizes under the headings")
  }

  var stock = Stock {}, all = List<Mistake>()
  for done, row in rows {
    invariant if all.is_empty() { row_count(stock.gear.values()) == done }
    invariant if all.is_empty() {
      every gear_key: Text, size: SizeKey {
        total_owned(gear_key, size, stock.gear.values())
          == written_total(gear_key, size, header.cells, rows[..done])
      }
    }

    stock.add(Row { line: row.line, headings: checked, cells: row.cells }) catch mistake {
      all.push(mistake)
    }
  }

  if not all.is_empty() { fail Mistakes { all } }
  stock.gear.values()
}
