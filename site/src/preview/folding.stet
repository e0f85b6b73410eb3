// Folds a pattern along its own creases. Space is in millimeters. The front wall stays where it is
// on the sheet, with its printed side facing along z, and the rest folds away behind it.
import math { pi }
import vectors { Vec3, vec3 }
import extra/space { Bounds, Pose, Quat }
import ../carton/design { Design }
import ../carton/geometry { Point, to_mm }
import ../carton/layout
import ../carton/parts { End, Flap, Part, flap_at }
import ../carton/pattern { Crease, Panel, Pattern }
import ./assembly { done }

pub type Spot = Vec3<F64>

const right_angle = pi / 2.0

pub fn on_sheet(point: Point) -> Spot { vec3(to_mm(point.x), to_mm(point.y), 0.0) }

// For each panel, the move that takes it from the flat sheet to where it is now.
pub fn poses(design: Design, pattern: Pattern, progress: F64) -> Map<Part, Pose<F64>> {
  var found = Map<Part, Pose<F64>>()
  for panel in pattern.panels {
    found[panel.part] = match panel.crease {
      none => Pose.identity()
      some(crease) => found[crease.parent].times(fold(design, panel, crease, progress))
    }
  }

  found
}

fn fold(design: Design, panel: Panel, crease: Crease, progress: F64) -> Pose<F64> {
  var pivot = on_sheet(crease.line.center())
  outward = on_sheet(panel.bounds.center()) - pivot
  axis = if crease.line.width() == 0 {
    vec3(0.0, outward.x, 0.0)
  } else {
    vec3(-outward.y, 0.0, 0.0)
  }

  // Board that's folded double turns about its inner surface, which leaves the layers side by side.
  if panel.part == :tab_liner { pivot.z = -to_mm(design.thickness) / 2.0 }
  turn = Quat.from_axis_angle(axis, angle(design, panel.part, progress))
    else panic("a panel has no area")
  Pose { turn, at: pivot - turn.rotate(pivot) }
}

fn angle(design: Design, part: Part, progress: F64) -> F64 {
  match part {
    :wall(_) => right_angle * done(design, :walls, progress)
    :seam => right_angle * min(1.0, 1.5 * done(design, :walls, progress))
    :tab_liner => pi * done(design, :tab, progress)
    :tuck(end) =>
      right_angle * done(design, :flaps(end, :dust), progress) + tuck_bend(design, end, progress)
    :flap(end, wall) => {
      flap = flap_at(design, end, wall) else panic("this design has no such flap")
      (right_angle + lock_bend(design, flap)) * done(design, :flaps(end, flap), progress)
    }
  }
}

// A tuck is bent past square while its lid comes down, or its tip would land outside the wall.
fn tuck_bend(design: Design, end: End, progress: F64) -> F64 {
  opening = right_angle * (1.0 - done(design, :flaps(end, :lid), progress))
  room = F64(layout.side_span(design)) * (1.0 - opening.cos())
  reach = F64(layout.bounds(design, :tuck(end)).height())
  max(0.0, opening - min(1.0, room / reach).asin())
}

// A snap lock's outer flaps slope inward, to pass through the plane of its slot.
fn lock_bend(design: Design, flap: Flap) -> F64 {
  match flap {
    :lock_side => F64(design.thickness).atan2(F64(layout.lock_shoulder(design)))
    :lock_tongue => F64(4 * design.thickness).atan2(F64(layout.side_span(design)))
    else => 0.0
  }
}

// Where the product sits in the closed carton.
pub fn product_space(design: Design) -> Bounds<F64> {
  left = layout.face(design, :front).left + design.thickness / 2 + design.clearance
  back = layout.product_setback(design) + design.depth
  low = vec3(to_mm(left), to_mm(design.clearance), -to_mm(back))
  Bounds { low, high: low + vec3(to_mm(design.width), to_mm(design.height), to_mm(design.depth)) }
}
