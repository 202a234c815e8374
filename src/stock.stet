// What the shop owns, and whom it fits.
import ./region { Region }
import ./scale { Scale, System }
import ./units { Dimension }

// One size of one model. Each of its rows in the stock file is a purchase, and `owned` is their
// total.
pub data Item {
  maker: Text,
  model: Text,
  size: Text,
  owned: Size,
  fit: Region,
  purchase_count: Int = 1,
}

pub data Measurement { name: Text, dimension: Dimension }

// One kind of gear, such as wetsuits, which gets a chart of its own.
pub data Gear { name: Text, row: Measurement, column: Measurement, items: List<Item> }

pub fn Item.is_in_stock(self) -> Bool { @owned > 0 }

pub fn Item.model_name(self) -> Text { "{@maker} {@model}" }

pub fn Item.name(self) -> Text { "{@model_name()} {@size}" }

// People give their height in feet and inches, but their chest or hips in inches alone.
pub fn Measurement.scale(self, system: System) -> Scale {
  // A length is never printed as a weight, or on the other system's chart.
  claim result.unit.dimension == @dimension
  claim (result.unit is :centimeter | :kilogram) == (system is :metric)

  match (@dimension, system) {
    (:length, :metric) => :centimeters
    (:length, :customary) if @name.lower_ascii().contains("height") => :feet_and_inches
    (:length, :customary) => :inches
    (:weight, :metric) => :kilograms
    (:weight, :customary) => :pounds
  }
}
