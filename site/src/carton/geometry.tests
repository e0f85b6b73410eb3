const square = Rect { left: 0, bottom: 0, right: 10, top: 10 }

test "neighbors share a line, and don't overlap" {
  neighbor = Rect { left: 10, bottom: 2, right: 15, top: 14 }
  expect not square.overlaps(neighbor) and square.grown(1).overlaps(neighbor)
  expect square.intersection(neighbor) == Rect { left: 10, bottom: 2, right: 10, top: 10 }
  expect square.intersection(neighbor).is_line()
  expect square.union(neighbor) == Rect { left: 0, bottom: 0, right: 15, top: 14 }
}

test "rectangles that meet at a corner share no line" {
  expect not square.intersection(Rect { left: 10, bottom: 10, right: 15, top: 15 }).is_line()
}

test "a rectangle keeps its center and its size" (x: i16, y: i16, width: u16, height: u16) {
  rect = Rect.around(Point { x, y }, width, height)
  expect rect.center() == Point { x, y } and rect.width() == width and rect.height() == height
}
