// Stock and charts for the other tests.
import ./chart { Chart, Grid }
import ./region { Region }
import ./stock { Gear, Item, Measurement }
import ./units

pub fn region(row: Str, column: Str) -> Region {
  Region { row: units.parse_range(row).span, column: units.parse_range(column).span }
}

pub fn item(size: Str, owned: Size, row: Str, column: Str) -> Item {
  Item { maker: "Tidewell", model: "Breaker", size, owned, fit: region(row, column) }
}

pub fn wetsuits(items: [Item]) -> Gear {
  Gear {
    name: "Wetsuits",
    row: Measurement { name: "Height", dimension: :length },
    column: Measurement { name: "Weight", dimension: :weight },
    items,
  }
}

// Each sheet is given as its lines between rows, in centimeters, and between columns, in kilograms.
pub fn metric_chart(items: [Item], sheets: [(List<Size>, List<Size>)]) -> Chart {
  Chart(items, :centimeters, :kilograms, sheets.map(((rows, columns)) => Grid { rows, columns }))
}
