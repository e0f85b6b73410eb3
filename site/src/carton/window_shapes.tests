import ./cuts
import ./design { WindowSide }
import ./polygons { encloses, is_simple }

test "each shape reaches all four sides of its rectangle" (
  shape: Shape,
  width: WindowSide,
  height: WindowSide,
) {
  rect = Rect { left: 0, bottom: 0, right: width, top: height }
  var reached = Rect.around(rect.center(), 0, 0)
  for point in outline(shape, rect) { reached = reached.union(Rect.between(point, point)) }
  expect reached.width() * 1000 >= width * 998 and reached.height() * 1000 >= height * 998
}

test "no shape crosses itself" (shape: Shape, width: WindowSide, height: WindowSide) {
  edges = cuts.edges_of(outline(shape, Rect { left: 0, bottom: 0, right: width, top: height }))

  // An arch's two halves share the point at its crown.
  expect is_simple(edges.filter(it => it.from != it.to).map(it => it.from))
}

// A shape in a square, as five rows from the top down.
fn sketch(shape: Shape) -> Text {
  ring = outline(shape, Rect { left: 0, bottom: 0, right: 100 * mm, top: 100 * mm })
  stops = [4, 27, 50, 73, 96].map(it => it * mm)
  rows = stops.reversed().map(y => stops.map(x => encloses(ring, Point { x, y })))
  rows.map(row => row.map(is_cut => if is_cut { "#" } else { "." }).join("")).join(" ")
}

test sketch {
  :rounded => "##### ##### ##### ##### #####"
  :oval    => "..#.. .###. ##### .###. ..#.."
  :arch    => "..#.. .###. ##### ##### #####"
  :heart   => ".#.#. ##### .###. .###. ..#.."
}
