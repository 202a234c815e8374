import random

// Every way to put lines on 0 to 5, whether or not a range ends there.
fn all_lines(limit: Int) -> List<List<Int>> {
  var all: List<List<Int>> = [[]]
  for line in 0..=5 { all += all.map(lines => lines + [line]) }
  all.filter(lines => 2 <= lines.size <= limit + 1)
}

test "on small stocks, giving up early loses nothing" {
  var rng = random.new(each(0..40))
  var blocks = List<Block>()
  for _ in 0..rng.between(1, 7) {
    top = rng.below(5)
    left = rng.below(5)
    bottom = rng.between(top + 1, 5)
    right = rng.between(left + 1, 5)
    blocks.push(Block { top, bottom, left, right, depth: rng.between(1, 100) })
  }

  rows = rng.between(1, 4)
  columns = rng.between(1, 4)
  band_cost = each(0, 300)
  var best = Int.min_value()
  for down in all_lines(rows) {
    for across in all_lines(columns) {
      var score = -band_cost * (down.size + across.size - 2)
      for r in 1..down.size {
        for c in 1..across.size {
          score += cell_score(blocks, down[r - 1], down[r], across[c - 1], across[c])
        }
      }

      best = max(best, score)
    }
  }

  expect best_score(Question { blocks, rows, columns, band_cost, floor: Int.min_value() }) == best
}
