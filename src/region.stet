// Ranges of one measurement, and the people that two ranges describe together.

// Far beyond anyone's measurements, so a span that ends here has no upper end.
pub const unlimited = 10_000_000_000_000_000

// A length in nanometers or a weight in nanograms. A thousandth of an inch and a thousandth of a
// pound are whole numbers of these, so a maker's range is never rounded on its way in.
pub type Amount = Int where 0 <= it <= unlimited

// Both ends are included. So "under 170 cm" ends one nanometer short of 170 cm.
pub data Span { low: Amount, high: Amount } where low <= high

// Everyone whose first measurement is in `row` and whose second is in `column`.
pub data Region { row: Span, column: Span }

pub data Person { row: Amount, column: Amount }

pub const any_amount = Span { low: 0, high: unlimited }
pub const everyone = Region { row: any_amount, column: any_amount }

pub spec fn Span.has(self, amount: Int) -> Bool { @low <= amount <= @high }

pub spec fn Region.has(self, person: Person) -> Bool {
  @row.has(person.row) and @column.has(person.column)
}

// Someone who's in the region, since none is empty.
pub spec fn Region.corner(self) -> Person { Person { row: @row.low, column: @column.low } }

pub fn Span.covers(self, other: Span) -> Bool { @low <= other.low and other.high <= @high }

pub fn Span.overlaps(self, other: Span) -> Bool { @low <= other.high and other.low <= @high }

pub fn Region.covers(self, other: Region) -> Bool {
  claim result == every person: Person {
    if other.has(person) { @has(person) }
  }

  spec lowest = Person { row: other.row.low, column: other.column.low }
  spec highest = Person { row: other.row.high, column: other.column.high }
  prove other.has(lowest) and other.has(highest)
  @row.covers(other.row) and @column.covers(other.column)
}

pub fn Region.overlaps(self, other: Region) -> Bool {
  claim result == any person: Person { @has(person) and other.has(person) }

  spec corner = Person {
    row: max(@row.low, other.row.low),
    column: max(@column.low, other.column.low),
  }

  result = @row.overlaps(other.row) and @column.overlaps(other.column)
  prove if result { @has(corner) and other.has(corner) }
  result
}

pub spec fn is_in(regions: [Region], person: Person) -> Bool {
  any region in regions { region.has(person) }
}

// How many of the regions the person is in.
pub spec fn times_in(regions: [Region], person: Person) -> Int {
  regions.count(region => region.has(person))
}

// Cuts the hole out. What's above and below it keeps the full width, so each piece is as wide as it
// can be.
fn Region.around(self, hole: Region) -> List<Region> {
  claim every person: Person {
    is_in(result, person) == (@has(person) and not hole.has(person))
  }

  claim every person: Person { times_in(result, person) <= 1 }

  if not @overlaps(hole) { return [self] }
  beside = Span { low: max(@row.low, hole.row.low), high: min(@row.high, hole.row.high) }
  var pieces = List<Region>()
  if @row.low < hole.row.low {
    pieces.push(Region { row: Span { low: @row.low, high: hole.row.low - 1 }, column: @column })
  }

  if @column.low < hole.column.low {
    pieces.push(Region {
      row: beside,
      column: Span { low: @column.low, high: hole.column.low - 1 },
    })
  }

  if hole.column.high < @column.high {
    pieces.push(Region {
      row: beside,
      column: Span { low: hole.column.high + 1, high: @column.high },
    })
  }

  if hole.row.high < @row.high {
    pieces.push(Region { row: Span { low: hole.row.high + 1, high: @row.high }, column: @column })
  }

  pieces
}

fn cut_out(pieces: [Region], hole: Region) -> List<Region> {
  claim every person: Person {
    is_in(result, person) == (is_in(pieces, person) and not hole.has(person))
  }

  claim every person: Person { times_in(result, person) <= times_in(pieces, person) }

  var left = List<Region>()
  for at, piece in pieces {
    invariant every person: Person { times_in(left, person) <= times_in(pieces[..at], person) }

    left.append(piece.around(hole))
  }

  left
}

// Joins each piece to the one that ends right above it, if they have the same columns.
fn joined(pieces: [Region]) -> List<Region> {
  claim every person: Person { is_in(result, person) == is_in(pieces, person) }
  claim every person: Person { times_in(result, person) == times_in(pieces, person) }

  sorted = pieces.sorted_by(piece => (piece.row.low, piece.column.low))
  var whole = List<Region>()
  for at, piece in sorted {
    invariant every person: Person { is_in(whole, person) == is_in(sorted[..at], person) }
    invariant every person: Person { times_in(whole, person) == times_in(sorted[..at], person) }

    above = whole.find_last_where(
      each => each.column == piece.column and each.row.high + 1 == piece.row.low
    )
    if above is some(index) {
      whole[index].row = Span { low: whole[index].row.low, high: piece.row.high }
    } else {
      whole.push(piece)
    }
  }

  whole
}

// Returns what's left of the region without the holes, in reading order.
pub fn Region.without(self, holes: [Region]) -> List<Region> {
  claim every person: Person {
    is_in(result, person) == (@has(person) and not is_in(holes, person))
  }

  claim every person: Person { times_in(result, person) <= 1 }

  var pieces: List<Region> = [self]
  for hole in holes { pieces = cut_out(pieces, hole) }

  joined(pieces)
}
