type Extent = Int where 10_000 <= it <= 1_700_000

fn sheet(width: Int, height: Int) -> Rect {
  Rect { left: -7000, bottom: 0, right: width - 7000, top: height }
}

test "a pattern is turned only if that saves paper" {
  expect Tiling(sheet(250_000, 180_000), :a4) is Tiling { is_turned: true, tiles: [_], .. }
  expect Tiling(sheet(180_000, 100_000), :a4) is Tiling { is_turned: false, tiles: [_], .. }
  expect Tiling(sheet(380_000, 500_000), :a4).tiles.map(tile => (tile.row, tile.column))
    == [(1, 1), (1, 2), (2, 1), (2, 2)]
}

test "the tiles cover all of the pattern, once" (width: Extent, height: Extent, paper: Paper) {
  whole = sheet(width, height)
  tiles = Tiling(whole, paper).tiles
  shown = tiles.map(tile => tile.area.intersection(whole))
  expect shown.sum(part => part.width() * part.height()) == width * height
  expect shown.all(part => shown.count(other => other.overlaps(part)) == 1)
  expect paper != :one_sheet or tiles.size == 1
}
