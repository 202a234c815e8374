// The terms in which the claims about reading a stock file are stated. Only claims use them, and
// they find columns and match names for themselves, so that a slip in the code can't change them.
import ../keys { SizeKey }
import ../names { look_alike, name_key }
import ../stock { Gear, Item, Measurement }
import ./cells { Row }

// Nobody's height is a weight, and nobody's weight is a length.
pub spec fn makes_sense(measurement: Measurement) -> Bool {
  match measurement.dimension {
    :length => name_key(measurement.name) != "weight"
    :weight => name_key(measurement.name) != "height"
  }
}

// No two sizes have one name, so a fallback that's another entry is another size on the rack.
pub spec fn has_distinct_names(gear: Gear) -> Bool {
  every later in 0..gear.items.size {
    every earlier in 0..later {
      name_key(gear.items[earlier].name()) != name_key(gear.items[later].name())
    }
  }
}

// The harm to rule out: a size is entered again with another count or range, and a box gives it as
// its own fallback.
pub proof fn no_size_twice(gear: Gear, earlier: Size, later: Size) {
  require has_distinct_names(gear), earlier < later < gear.items.size

  spec first = gear.items[earlier]
  spec second = gear.items[later]
  claim (first.maker, first.model, first.size) != (second.maker, second.model, second.size)
  claim name_key(first.name()) != name_key(second.name())
    and not look_alike(first.name(), second.name())

  names.look_alikes_match(first.name(), second.name())
}

pub spec fn column_at(column: Str, header: [Text]) -> Int? {
  header.find_where(name => name_key(name) == column)
}

spec fn has_name_under(column: Str, key: Str, header: [Text], cells: [Text]) -> Bool {
  column_at(column, header) is some(at) and at < cells.size and name_key(cells[at]) == key
}

// How many of one size a row of the file says that the shop owns.
pub spec fn written_count(gear_key: Text, size: SizeKey, header: [Text], cells: [Text]) -> Int {
  is_this_size = has_name_under("gear", gear_key, header, cells)
    and has_name_under("maker", size.model.maker, header, cells)
    and has_name_under("model", size.model.model, header, cells)
    and has_name_under("size", size.size, header, cells)
  if is_this_size and column_at("owned", header) is some(at) and at < cells.size {
    cells[at].parse_digits(10) else 0
  } else {
    0
  }
}

pub spec fn written_total(gear_key: Text, size: SizeKey, header: [Text], rows: [Row]) -> Int {
  rows.sum(row => written_count(gear_key, size, header, row.cells))
}

// How many of one size an item counts for, once the file has been read.
pub spec fn count_of(gear_key: Text, size: SizeKey, gear_name: Str, item: Item) -> Int {
  is_this_size = gear_key == name_key(gear_name)
    and size.model.maker == name_key(item.maker)
    and size.model.model == name_key(item.model)
    and size.size == name_key(item.size)
  if is_this_size { item.owned } else { 0 }
}

pub spec fn count_in(gear_key: Text, size: SizeKey, gear: Gear) -> Int {
  gear.items.sum(item => count_of(gear_key, size, gear.name, item))
}

pub spec fn total_owned(gear_key: Text, size: SizeKey, all: [Gear]) -> Int {
  all.sum(gear => count_in(gear_key, size, gear))
}

pub spec fn purchase_count(all: [Gear]) -> Int {
  all.sum(gear => gear.items.sum(item => item.purchase_count))
}
