// Plain, exact tests on polygons, which share no code with the pattern that they judge.
import ./design { Bottom, Design, Top }
import ./geometry { Point }

fn side(a: Point, b: Point, c: Point) -> Int {
  ((b.x - a.x) * (c.y - a.y) - (b.y - a.y) * (c.x - a.x)).clamp(-1, 1)
}

fn lies_on(a: Point, b: Point, point: Point) -> Bool {
  side(a, b, point) == 0
    and min(a.x, b.x) <= point.x <= max(a.x, b.x)
    and min(a.y, b.y) <= point.y <= max(a.y, b.y)
}

fn meet(a: Point, b: Point, c: Point, d: Point) -> Bool {
  (side(a, b, c) * side(a, b, d) < 0 and side(c, d, a) * side(c, d, b) < 0)
    or lies_on(a, b, c)
    or lies_on(a, b, d)
    or lies_on(c, d, a)
    or lies_on(c, d, b)
}

// Whether a closed line never crosses or touches itself.
pub fn is_simple(ring: [Point]) -> Bool {
  for i in 2..ring.size {
    next = (i + 1) % ring.size
    for j in 0..i - 1 {
      if j != next and meet(ring[i], ring[next], ring[j], ring[j + 1]) { return false }
    }
  }

  true
}

pub fn encloses(ring: [Point], point: Point) -> Bool {
  var crossings = 0
  for i, a in ring {
    b = ring[(i + 1) % ring.size]
    if a.y <= point.y < b.y and side(a, b, point) > 0 { crossings += 1 }
    if b.y <= point.y < a.y and side(a, b, point) < 0 { crossings += 1 }
  }

  crossings % 2 == 1
}

// Every mix of closures, with and without a hang tab.
pub fn every_style(size: Design) -> List<Design> {
  Top.all.flat_map(top => Bottom.all.flat_map(bottom => {
    [false, true].map(has_hang_tab => Design { ..size, top, bottom, has_hang_tab })
  }))
}

test "a bow tie isn't simple, and a square encloses only what's in it" {
  [a, b, c, d] = [
    Point { x: 0, y: 0 },
    Point { x: 4, y: 0 },
    Point { x: 4, y: 4 },
    Point { x: 0, y: 4 },
  ]
  expect is_simple([a, b, c, d]) and not is_simple([a, c, b, d])
  expect encloses([a, b, c, d], Point { x: 1, y: 3 })
  expect not encloses([a, b, c, d], Point { x: -1, y: 3 })
}
