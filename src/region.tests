type Small = Int where 0 <= it <= 7
data Corners { top: Small, bottom: Small, left: Small, right: Small }

fn box(top: Amount, bottom: Amount, left: Amount, right: Amount) -> Region {
  Region { row: Span { low: top, high: bottom }, column: Span { low: left, high: right } }
}

fn Corners.region(self) -> Region {
  box(min(@top, @bottom), max(@top, @bottom), min(@left, @right), max(@left, @right))
}

test "a hole in the middle leaves four pieces" {
  expect box(0, 9, 0, 9).without([box(3, 5, 4, 6)])
    == [box(0, 2, 0, 9), box(3, 5, 0, 3), box(3, 5, 7, 9), box(6, 9, 0, 9)]
}

test "pieces with the same columns are joined" {
  expect box(0, 9, 0, 9).without([box(5, 9, 0, 3), box(0, 4, 0, 3)]) == [box(0, 9, 4, 9)]
}

test "everyone who's left is in exactly one piece" (whole: Corners, corners: List<Corners>) {
  holes = corners.map(each => each.region())
  pieces = whole.region().without(holes)
  for row in 0..=8 {
    for column in 0..=8 {
      point = box(row, row, column, column)
      is_left = whole.region().covers(point) and not holes.any(hole => hole.covers(point))
      expect pieces.count(piece => piece.covers(point)) == if is_left { 1 } else { 0 }
    }
  }
}
