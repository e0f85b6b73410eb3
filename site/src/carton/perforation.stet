// Rows of slits, which take the place of creases for a machine that can't score.
import ./geometry { Microns, Point, Rect, Segment, mm }

// The board that's left between one slit and the next.
pub const bridge = 2 * mm

// The limits on the length that a person picks as their longest slit.
pub const least_slit_limit = 2 * mm
pub const most_slit_limit = 25 * mm

pub type SlitLimit = Int where least_slit_limit <= it <= most_slit_limit

// A crease runs straight up or straight to the right, and has room for two slits and a bridge.
pub fn can_take_slits(crease: Segment) -> Bool {
  (from, to) = (crease.from, crease.to)
  line = Rect { left: from.x, bottom: from.y, right: to.x, top: to.y }
  line.is_in_reach() and line.is_line() and length(crease) >= 2 * bridge
}

// How far apart two points are, if they're on one line that goes up or across.
pub spec fn apart(a: Point, b: Point) -> Int { (b.x - a.x).abs() + (b.y - a.y).abs() }

pub spec fn line_of(segment: Segment) -> Rect { Rect.between(segment.from, segment.to) }

pub spec fn is_slit_on(crease: Segment, slit: Segment, longest: Microns) -> Bool {
  line_of(slit).is_line()
    and line_of(crease).contains(line_of(slit))
    and apart(slit.from, slit.to) <= longest
}

pub fn row(crease: Segment, longest: SlitLimit) -> List<Segment> {
  require can_take_slits(crease)
  claim never panics
  claim every slit in result { is_slit_on(crease, slit, longest) }

  // It goes from one end of the crease to the other, and leaves 2 mm after each slit but the last.
  claim result.size >= 2 and result[0].from == crease.from and result.last()?.to == crease.to
  claim every slit in result { apart(crease.from, slit.from) < apart(crease.from, slit.to) }
  claim every i in 1..result.size {
    apart(crease.from, result[i].from) == apart(crease.from, result[i - 1].to) + 2 * mm
  }

  // The slits are as alike as whole microns allow, and fewer would be too long, or just one.
  claim every slit in result {
    even = (apart(crease.from, crease.to) + 2 * mm) / result.size - 2 * mm
    even <= apart(slit.from, slit.to) <= even + 1
  }

  claim result.size == 2
    or (result.size - 1) * longest + (result.size - 2) * 2 * mm < apart(crease.from, crease.to)

  // Each slit has an equal share of this, with the bridge after it. The last bridge is off the end.
  span = length(crease) + bridge

  // A lone slit would run from end to end, and cut its panel off.
  count = max(2, span.ceil_div(longest + bridge))
  prove count * (bridge + 1) <= span <= count * (longest + bridge)
  List.filled_by(count, i => {
    proof shares_are_even(span, count, i, longest)
    Segment {
      from: along(crease, span * i / count),
      to: along(crease, span * (i + 1) / count - bridge),
    }
  })
}

proof fn shares_are_even(span: Int, count: Int, i: Int, longest: Int) {
  require 0 <= i < count and count * (bridge + 1) <= span <= count * (longest + bridge)

  spec start = span * i / count
  spec end = span * (i + 1) / count
  claim 0 <= start and end <= span
  claim span / count <= end - start <= span / count + 1
  claim bridge < end - start <= longest + bridge
}

fn length(crease: Segment) -> Microns { crease.to.x - crease.from.x + crease.to.y - crease.from.y }

fn along(crease: Segment, distance: Microns) -> Point {
  start = crease.from
  if start.y == crease.to.y {
    Point { ..start, x: start.x + distance }
  } else {
    Point { ..start, y: start.y + distance }
  }
}
