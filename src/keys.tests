import ./samples { item }

fn named(maker: Str, model: Str, size: Str) -> Item {
  Item { ..item(size, 1, "170-180 cm", "65-78 kg"), maker, model }
}

test "names that are split differently are the same only in print" {
  otter = named("Kelp Co", "Otter", "M")
  other = named("KELP", "co otter", "m")
  expect model_key(otter) != model_key(other) and size_key(otter) != size_key(other)
  expect printed_model_key(otter) == printed_model_key(other)
  expect printed_size_key(otter) == printed_size_key(other)
}

test "a model's sizes share just the model's keys" {
  small = named("O'Neill", "Reactor", "S")
  large = named("O’NEILL", "reactor", "L")
  expect model_key(small) == model_key(large) and size_key(small) != size_key(large)
  expect printed_model_key(small) == printed_model_key(large)
  expect printed_size_key(small) != printed_size_key(large)
}
