// Rows of slits, which take the place of creases for a machine that can't score.
import ./geometry { Microns, Point, Segment, mm }

// The board that's left between one slit and the next.
pub const bridge = 2 * mm

// The limits on the length that a person picks as their longest slit.
pub const least_slit_limit = 2 * mm
pub const most_slit_limit = 25 * mm

pub type SlitLimit = Int where least_slit_limit <= it <= most_slit_limit

// A crease runs straight up or straight to the right, and has room for two slits and a bridge.
pub fn can_take_slits(crease: Segment) -> Bool {
  (from, to) = (crease.from, crease.to)
  (from.x == to.x or from.y == to.y) and length(crease) >= 2 * bridge
}

pub fn row(crease: Segment, longest: SlitLimit) -> List<Segment> {
  require can_take_slits(crease)

  // Each slit has an equal share of this, with the bridge after it. The last bridge is off the end.
  span = length(crease) + bridge

  // A lone slit would run from end to end, and cut its panel off.
  count = max(2, span.ceil_div(longest + bridge))
  List.filled_by(count, i => Segment {
    from: along(crease, span * i / count),
    to: along(crease, span * (i + 1) / count - bridge),
  })
}

fn length(crease: Segment) -> Microns { crease.to.x - crease.from.x + crease.to.y - crease.from.y }

fn along(crease: Segment, distance: Microns) -> Point {
  start = crease.from
  if start.y == crease.to.y {
    Point { ..start, x: start.x + distance }
  } else {
    Point { ..start, y: start.y + distance }
  }
}
