// Adds up purchases into the shop's stock, and refuses one that disagrees with an earlier one.
import ../keys { PrintedKey, SizeKey, printed_size_key, size_key }
import ../names { name_key }
import ../stock { Gear, Item, Measurement }
import ./purchase { Purchase }
import ./rules { count_in, count_of, has_distinct_names, makes_sense, purchase_count, total_owned }

// A size's first line in the file, and its position among its gear's items.
data Place { line: Int, at: Size }

// One kind of gear. Its sizes are found by their printed names, so that two which staff couldn't
// tell apart are either added up or refused.
type Rack { gear: Gear, places: Map<PrintedKey, Place> }
  claim has_distinct_names(@gear) and makes_sense(@gear.row) and makes_sense(@gear.column)
  claim every item in @gear.items { @places.has(PrintedKey { name: name_key(item.name()) }) }

// The first purchase of a kind of gear settles its spelling and its measurements.
fn Rack.new(first: Purchase) -> Rack {
  gear = Gear { name: first.gear, row: first.down, column: first.across, items: [] }
  Rack { gear, places: Map() }
}

// Adds the purchase to the size at `place`, which has the same printed name.
fn added_up(gear: Gear, place: Place, bought: Purchase) -> Item {
  spec first = gear.items[place.at]

  // The harm to rule out: gear is counted under a name or a range that isn't its own.
  claim if succeeds {
    result.fit == bought.item.fit and size_key(result) == size_key(bought.item)
  }

  // The size keeps its spelling, and a row that agrees with it is only refused for its total.
  claim if succeeds {
    result == Item { ..first, owned: result.owned, purchase_count: result.purchase_count }
      and result.owned == first.owned + bought.item.owned
      and result.purchase_count == first.purchase_count + bought.item.purchase_count
  }

  claim succeeds
    == (size_key(bought.item) == size_key(first)
      and bought.item.fit == first.fit
      and first.owned + bought.item.owned <= 1 << 56)

  item = bought.item
  so_far = gear.items[place.at]
  already = "{item.name()} is already on line {place.line}"
  if size_key(item) != size_key(so_far) {
    fail bought.mistake("{already}, but split differently into maker, model and size")
  }

  // A size has one tag and one name on the charts, so staff couldn't tell two fits apart.
  if item.fit != so_far.fit {
    measurement = if item.fit.row != so_far.fit.row { gear.row } else { gear.column }
    fail bought.mistake("{already}, with a different range for {measurement.name}")
  }

  owned = Size.of(so_far.owned + item.owned)
    else fail bought.mistake("this row makes the total for {item.name()} too large to count")
  Item { ..so_far, owned, purchase_count: so_far.purchase_count + item.purchase_count }
}

fn described(measurement: Measurement) -> Text {
  "{measurement.name} (a {measurement.dimension.name})"
}

fn Rack.add(edit self, bought: Purchase) {
  claim @gear.name == (old @gear).name
  claim if succeeds {
    @gear.items.sum(item => item.purchase_count)
      == (old @gear).items.sum(item => item.purchase_count) + 1
  }

  claim if succeeds {
    every gear_key: Text, size: SizeKey {
      count_in(gear_key, size, @gear)
        == count_in(gear_key, size, old @gear) + count_of(gear_key, size, @gear.name, bought.item)
    }
  }

  if @gear.row != bought.down or @gear.column != bought.across {
    expected = "{described(@gear.row)} and {described(@gear.column)}"
    fail bought.mistake("earlier rows of {@gear.name} are measured by {expected}")
  }

  key = printed_size_key(bought.item)
  if @places.get(key) is some(place) {
    @gear.items[place.at] = added_up(@gear, place, bought)
  } else {
    @places[key] = Place { line: bought.line, at: @gear.items.size }
    @gear.items.push(bought.item)
  }
}

// The stock that's been read so far.
pub type Tally { racks: Map<Text, Rack> }
  claim every key, rack in @racks { key == name_key(rack.gear.name) }

pub fn Tally.new() -> Tally {
  claim result.stock().is_empty()

  Tally { racks: Map() }
}

pub fn Tally.stock(self) -> List<Gear> {
  claim every gear in result {
    has_distinct_names(gear) and makes_sense(gear.row) and makes_sense(gear.column)
  }

  @racks.map((_, rack) => rack.gear)
}

pub fn Tally.add(edit self, bought: Purchase) {
  claim if succeeds {
    purchase_count(@stock()) == purchase_count((old self).stock()) + 1
  }

  claim if succeeds {
    every gear_key: Text, size: SizeKey {
      total_owned(gear_key, size, @stock())
        == total_owned(gear_key, size, (old self).stock())
          + count_of(gear_key, size, bought.gear, bought.item)
    }
  }

  @racks.get_or_insert_by(name_key(bought.gear), () => Rack(bought)).add(bought)
}
