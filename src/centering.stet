// Chooses among sizes that fit a cell and are equally well stocked.
//
// A size's offset is how far the middle of the cell is from the middle of its range, as a share of
// that range, with the two measurements' shares added. The smallest offset wins, and the earliest
// size that has it gets the place.
//
// It's measured in two ways, and neither would do alone. Rounding can split an exact tie, such as
// 1/6 + 1/6 against 1/3. But the charts on the wall have their near ties in the rounded order, and
// an exact one would change them without changing their edition codes.
import big
import ./region { Region, Span }

// In whole thousandths. It goes by the amounts that are in each span, so a band that ends under a
// line stops just short of it, and a range's width counts both of its ends.
fn rounded_offset(range: Span, band: Span) -> i128 {
  i128((band.low + band.high - range.low - range.high).abs()) * 500 / (range.high - range.low + 1)
}

data Fraction { part: i128, whole: i128 }

fn Fraction.plus(self, other: Fraction) -> Fraction {
  Fraction { part: @part * other.whole + other.part * @whole, whole: @whole * other.whole }
}

fn Fraction.equals(self, other: Fraction) -> Bool {
  product(@part, other.whole) == product(other.part, @whole)
}

// For two sums of shares, this can be too large for an i128.
fn product(a: i128, b: i128) -> big.Integer {
  big.Integer.from_i128(a).mul(big.Integer.from_i128(b))
}

// This goes by the printed numbers, so a band that ends under a line counts as reaching it, and a
// range's width is the difference of its ends. Lines are on even amounts, so the middle is whole.
fn exact_offset(range: Span, band: Span) -> Fraction {
  middle = (band.low + band.high + 1) / 2
  Fraction {
    part: (2 * middle - range.low - range.high).abs(),
    whole: 2 * (range.high - range.low),
  }
}

fn have_same_offset(fit: Region, other: Region, cell: Region) -> Bool {
  if fit == other { return true }
  own = exact_offset(fit.row, cell.row).plus(exact_offset(fit.column, cell.column))
  own.equals(exact_offset(other.row, cell.row).plus(exact_offset(other.column, cell.column)))
}

// Returns the winner's position. The rounded measure says which offset is smallest, and the exact
// one says who has it.
pub fn best(fits: [Region], cell: Region) -> Size? {
  claim if result is some(at) { at < fits.size } else { fits.is_empty() }

  nearest = try fits.min_by(fit => {
    rounded_offset(fit.row, cell.row) + rounded_offset(fit.column, cell.column)
  })

  fits.find_where(fit => have_same_offset(fit, nearest, cell))
}
