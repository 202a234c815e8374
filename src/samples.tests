// Stock for the other tests.
import ./region { Region }
import ./stock { Item }
import ./units

pub fn region(row: Str, column: Str) -> Region {
  Region { row: units.parse_range(row).span, column: units.parse_range(column).span }
}

pub fn item(size: Str, owned: Size, row: Str, column: Str) -> Item {
  Item { maker: "Tidewell", model: "Breaker", size, owned, fit: region(row, column) }
}
