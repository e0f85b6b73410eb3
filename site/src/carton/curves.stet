// Curves, as short straight steps. Each is drawn once in a unit square, and stretched to fit.
import math { pi, tau }
import ./geometry { Point, Rect }

const whole = 100_000

type Share = Int where 0 <= it <= whole
pub data UnitPoint { across: Share, up: Share }

pub type Curve = List<UnitPoint> where fills_square(it)

fn fills_square(points: [UnitPoint]) -> Bool {
  near = whole / 500
  points.any(it => it.across <= near)
    and points.any(it => it.across >= whole - near)
    and points.any(it => it.up <= near)
    and points.any(it => it.up >= whole - near)
}

fn unit_point(x: F64, y: F64) -> UnitPoint { UnitPoint { across: share(x), up: share(y) } }
fn share(fraction: F64) -> Share { (fraction * F64(whole)).round().to_int_clamped(0, whole) }

fn angles(from: F64, to: F64, steps: Size) -> List<F64> {
  List.filled_by(steps + 1, i => from + (to - from) * F64(i) / F64(steps))
}

// The quarters of a circle, counterclockwise. Each fills the whole square.
pub const top_right: Curve = angles(0.0, pi / 2.0, 10).map(a => unit_point(a.cos(), a.sin()))
pub const top_left: Curve = turned(top_right)
pub const bottom_left: Curve = turned(top_left)
pub const bottom_right: Curve = turned(bottom_left)

fn turned(curve: [UnitPoint]) -> List<UnitPoint> {
  curve.map(point => UnitPoint { across: whole - point.up, up: point.across })
}

pub const circle: Curve =
  angles(0.0, tau, 72)[1..].map(a => { unit_point((1.0 + a.cos()) / 2.0, (1.0 + a.sin()) / 2.0) })

// The lower half of a circle, from right to left.
pub const scoop: Curve =
  angles(0.0, pi, 20).map(a => unit_point((1.0 + a.cos()) / 2.0, 1.0 - a.sin()))

// A heart is two round lobes, each with a straight line down to the tip.
pub const heart: Curve =
  lobe(0.73, -0.75, 2.59) + lobe(0.27, pi - 2.59, pi + 0.75)[1..] + [unit_point(0.5, 0.0)]

fn lobe(x: F64, from: F64, to: F64) -> List<UnitPoint> {
  angles(from, to, 24).map(a => unit_point(x + 0.27 * a.cos(), 0.7 + 0.3 * a.sin()))
}

// The slot that shops' pegs take. It's 32 by 10 mm, with a peak in the middle.
pub const euro_slot: Curve = slot_arc(29.0, 3.0, 3.0, -pi / 2.0)
  + slot_arc(16.0, 6.0, 4.0, 0.0)
  + slot_arc(3.0, 3.0, 3.0, pi / 2.0)

fn slot_arc(x: F64, y: F64, radius: F64, start: F64) -> List<UnitPoint> {
  angles(start, start + pi, 10).map(a => {
    unit_point((x + radius * a.cos()) / 32.0, (y + radius * a.sin()) / 10.0)
  })
}

// It reaches all four sides. A curve is drawn in steps, so it may fall short by 1 part in 500.
pub spec fn fills(points: [Point], rect: Rect) -> Bool {
  (across, up) = (rect.width() / 500 + 1, rect.height() / 500 + 1)
  (any point in points { point.x <= rect.left + across })
    and (any point in points { point.x >= rect.right - across })
    and (any point in points { point.y <= rect.bottom + up })
    and (any point in points { point.y >= rect.top - up })
}

pub fn fit(curve: Curve, rect: Rect) -> List<Point> {
  require rect.has_area()
  claim result.size == curve.size
  claim every point in result { rect.holds(point) }
  claim fills(result, rect)

  curve.map(point => Point {
    x: rect.left + part_of(rect.width(), point.across),
    y: rect.bottom + part_of(rect.height(), point.up),
  })
}

fn part_of(length: Int, fraction: Share) -> Int {
  claim if length >= 0 { 0 <= result <= length }
  claim if length >= 0 and fraction <= whole / 500 { result <= length / 500 }
  claim if length >= 0 and fraction >= whole - whole / 500 { result >= length - length / 500 - 1 }

  length * fraction / whole
}
