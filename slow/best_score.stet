// Prints the best score that any layout has, for the search to be compared with. It shares nothing
// with the search, and reads a Question as JSON from standard input.
//
// It tries every choice of columns, with the best rows for each. It gives up on a choice partway if
// it couldn't win even with each row choosing the remaining columns for itself.
import io
import json { Json }

// Whom a size fits, in whole steps, and how well it's stocked.
data Block { top: Int, bottom: Int, left: Int, right: Int, depth: Int }

// Only scores above `floor` are looked for, and it's the answer if there are none.
data Question { blocks: List<Block>, rows: Size, columns: Size, band_cost: Int, floor: Int }

Question is Json

fn cell_score(blocks: [Block], top: Int, bottom: Int, left: Int, right: Int) -> Int {
  depths = blocks
    .filter(block => block.top <= top and bottom <= block.bottom)
    .filter(block => block.left <= left and right <= block.right)
    .map(block => block.depth)
  if depths.is_empty() { return 0 }
  (bottom - top) * (right - left) * (200 + depths.sorted().last_items(2).sum())
}

// A score for each possible row, ordered by its bottom and then by its top.
type Scores = List<Int>

fn added(a: [Int], b: [Int]) -> Scores { List.filled_by(a.size, at => a[at] + b[at]) }

data Solver {
  question: Question,
  row_ends: Size,
  cells: List<List<Scores>>,     // by a column's left and right
  ceilings: List<List<Scores>>,  // the most from so many more columns, by where they begin
  best: Int,
}

// Some best layout has all its lines on ends of ranges, so those are the only ones tried.
fn Solver.new(question: Question) -> Solver {
  blocks = question.blocks
  down = Set.of(blocks.flat_map(block => [block.top, block.bottom])).keys().sorted()
  across = Set.of(blocks.flat_map(block => [block.left, block.right])).keys().sorted()
  var rows = List<(Int, Int)>()
  for at, bottom in down { rows.append(down[..at].map(top => (top, bottom))) }
  cells = across.map(left => across.map(right => {
    if right <= left { return [] }
    rows.map(((top, bottom)) => cell_score(blocks, top, bottom, left, right))
  }))

  var ceilings = List.filled(question.columns + 1, List.filled(across.size, rows.map(_ => 0)))
  for count in 1..=question.columns {
    for left in 0..across.size {
      for right in left + 1..across.size {
        for at, score in added(cells[left][right], ceilings[count - 1][right]) {
          ceilings[count][left][at] = max(ceilings[count][left][at], score)
        }
      }
    }
  }

  Solver { question, row_ends: down.size, cells, ceilings, best: question.floor }
}

// Returns the best total for a run of rows, less their cost.
fn Solver.best_rows(self, scores: [Int]) -> Int {
  var best = Int.min_value(), totals = List.filled(@row_ends, 0)
  for count in 1..=@question.rows {
    for bottom in reverse 1..@row_ends {
      ending_here = scores[bottom * (bottom - 1) / 2..][..bottom]
      var total = 0
      for top, score in ending_here { total = max(total, totals[top] + score) }
      totals[bottom] = total
      best = max(best, total - count * @question.band_cost)
    }
  }

  best
}

// Tries every way to add `count` columns from `left` on, to ones that have scored `so_far`.
fn Solver.explore(edit self, so_far: [Int], left: Size, count: Size, columns_cost: Int) {
  ceiling = @best_rows(added(so_far, @ceilings[count][left])) - columns_cost
  if ceiling <= @best { return }
  if count == 0 {
    @best = ceiling
    return
  }

  for right in left + 1..@cells.size {
    @explore(added(so_far, @cells[left][right]), right, count - 1, columns_cost)
  }
}

fn best_score(question: Question) -> Int {
  var solver = Solver(question)
  nothing = copy solver.ceilings[0][0]
  for count in reverse 1..=question.columns {
    for left in 0..solver.cells.size {
      solver.explore(nothing, left, count, count * question.band_cost)
    }
  }

  solver.best
}

fn main() {
  Console.print("{best_score(json.decode<Question>(io.read_stdin()))}")
}
