import ./samples { item }

test "a model's sizes share a color, even if its name was typed in another case" {
  small = item("S", 1, "160-170 cm", "55-70 kg")
  other = Item { ..small, model: "Fin" }
  large = Item { ..small, maker: "TIDEWELL", model: "breaker", size: "L" }
  expect tints([small, other, large]) == ["tint0", "tint1", "tint0"]
}
