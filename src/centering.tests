import ./samples { region }

test "the smallest rounded offset goes to the earliest size that has exactly that offset" {
  cell = region("170-178 cm", "68-77 kg")
  third = region("170-194 cm", "68-77 kg")     // 1/3, which rounds to 333 thousandths
  nearly = region("170-193.9 cm", "68-77 kg")  // a little less, and 332
  sixths = region("170-182 cm", "68-81.5 kg")  // 1/6 + 1/6, and 332
  expect best([third, nearly], cell) == 1
  expect best([third, nearly, sixths], cell) == 1
  expect best([third, sixths, nearly], cell) == 0
}

expect best([], region("170-178 cm", "68-77 kg")) is none
