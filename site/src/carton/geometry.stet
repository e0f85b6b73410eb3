// Points and rectangles on the flat sheet, seen from its printed side, with y pointing up.

// Lengths are whole micrometers, so that edges which should meet do so exactly.
pub type Microns = Int

pub const mm = 1000

pub data Point { x: Microns, y: Microns }
pub data Segment { from: Point, to: Point }
pub data Rect { left: Microns, bottom: Microns, right: Microns, top: Microns }

// `degrees` goes clockwise from up.
pub table Direction | x: Int | y: Int | degrees: Int {
  up                | 0      | 1      | 0
  down              | 0      | -1     | 180
  left              | -1     | 0      | 270
  right             | 1      | 0      | 90
}

pub fn to_mm(length: Microns) -> F64 { F64(length) / F64(mm) }

pub fn Rect.around(center: Point, width: Microns, height: Microns) -> Rect {
  (left, bottom) = (center.x - width / 2, center.y - height / 2)
  Rect { left, bottom, right: left + width, top: bottom + height }
}

pub fn Rect.width(self) -> Microns { @right - @left }
pub fn Rect.height(self) -> Microns { @top - @bottom }
pub fn Rect.has_area(self) -> Bool { @left < @right and @bottom < @top }

// No design has anything 10 m from the origin, and that near, no sum or product can overflow.
pub fn Rect.is_in_reach(self) -> Bool {
  reach = 10_000 * mm
  -reach <= @left <= @right <= reach and -reach <= @bottom <= @top <= reach
}

pub fn Rect.center(self) -> Point {
  Point { x: @left + @width() / 2, y: @bottom + @height() / 2 }
}

// The corners go counterclockwise from the top left, so the top edge is the one that closes them.
pub fn Rect.corners(self) -> List<Point> {
  [
    Point { x: @left, y: @top },
    Point { x: @left, y: @bottom },
    Point { x: @right, y: @bottom },
    Point { x: @right, y: @top },
  ]
}

pub fn Rect.grown(self, margin: Microns) -> Rect {
  Rect {
    left: @left - margin,
    bottom: @bottom - margin,
    right: @right + margin,
    top: @top + margin,
  }
}

pub fn Rect.holds(self, point: Point) -> Bool {
  @left <= point.x <= @right and @bottom <= point.y <= @top
}

pub fn Rect.contains(self, inner: Rect) -> Bool {
  @left <= inner.left and inner.right <= @right and @bottom <= inner.bottom and inner.top <= @top
}

// Rectangles that only touch don't overlap.
pub fn Rect.overlaps(self, other: Rect) -> Bool {
  @left < other.right and other.left < @right and @bottom < other.top and other.bottom < @top
}

// For two rectangles that touch along an edge, this is the line that they share.
pub fn Rect.intersection(self, other: Rect) -> Rect {
  Rect {
    left: max(@left, other.left),
    bottom: max(@bottom, other.bottom),
    right: min(@right, other.right),
    top: min(@top, other.top),
  }
}

pub fn Rect.union(self, other: Rect) -> Rect {
  Rect {
    left: min(@left, other.left),
    bottom: min(@bottom, other.bottom),
    right: max(@right, other.right),
    top: max(@top, other.top),
  }
}

// All of this that's above, below, left and right of another. A strip may have no area.
pub fn Rect.strips_round(self, other: Rect) -> List<Rect> {
  [
    Rect { ..self, bottom: max(@bottom, other.top) },
    Rect { ..self, top: min(@top, other.bottom) },
    Rect { ..self, right: min(@right, other.left) },
    Rect { ..self, left: max(@left, other.right) },
  ]
}

// Whether this has a length but no thickness, as a crease does.
pub fn Rect.is_line(self) -> Bool {
  (@left == @right and @bottom < @top) or (@bottom == @top and @left < @right)
}

pub fn Rect.diagonal(self) -> Segment {
  Segment { from: Point { x: @left, y: @bottom }, to: Point { x: @right, y: @top } }
}

pub fn Rect.between(a: Point, b: Point) -> Rect {
  Rect { left: min(a.x, b.x), bottom: min(a.y, b.y), right: max(a.x, b.x), top: max(a.y, b.y) }
}

// Whether one straight edge of a closed outline runs along all of a line.
pub spec fn has_edge_along(outline: [Point], line: Rect) -> Bool {
  last = outline.last() else return false
  covers(last, outline[0], line)
    or any i in 1..outline.size { covers(outline[i - 1], outline[i], line) }
}

spec fn covers(from: Point, to: Point, line: Rect) -> Bool {
  edge = Rect.between(from, to)
  edge.is_line() and line.is_line() and edge.contains(line)
}

// Whether no edge of a closed outline goes into a rectangle.
pub spec fn keeps_out_of(outline: [Point], rect: Rect) -> Bool {
  last = outline.last() else return true
  not Rect.between(last, outline[0]).overlaps(rect)
    and every i in 1..outline.size { not Rect.between(outline[i - 1], outline[i]).overlaps(rect) }
}

// The pattern's claims rest on `overlaps`, so this says what it means in terms of points.
pub proof fn overlap_is_never_missed(a: Rect, b: Rect, point: Point) {
  claim if a.left < point.x < a.right and a.bottom < point.y < a.top and b.holds(point) {
    a.overlaps(b) and b.overlaps(a)
  }
}

// A crease is made by `intersection`, and so is the claim that no third panel lies along it.
pub proof fn an_intersection_is_what_both_hold(a: Rect, b: Rect, point: Point) {
  claim a.intersection(b).holds(point) == (a.holds(point) and b.holds(point))
}

// `contains` both keeps a window on its wall, and says that it's there.
pub proof fn containing_leaves_no_point_out(outer: Rect, inner: Rect, point: Point) {
  claim if outer.contains(inner) and inner.holds(point) { outer.holds(point) }
}
