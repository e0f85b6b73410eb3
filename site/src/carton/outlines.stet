// The shape that each part is cut to, inside the rectangle that the layout gives it.
import ./curves
import ./design { Design, Wall }
import ./geometry { Direction, Microns, Point, Rect, has_edge_along, keeps_out_of, mm }
import ./layout
import ./parts { End, Part, flap_at, has_part, parent_of, tucks_behind }

pub fn outline(design: Design, part: Part) -> List<Point> {
  require has_part(design, part)
  claim every point in result { layout.bounds(design, part).holds(point) }
  claim follows_creases(design, part, result)
  claim if parts.is_face(design, part) { keeps_out_of(result, plain_face(design, part)) }

  rect = layout.bounds(design, part)
  (width, height) = (rect.width(), rect.height())
  match part {
    :wall(wall) => wall_outline(rect, thumb_notch(design, wall))
    :seam => attach(rect, :left, tapered(height, width, seam_taper(rect)))
    :flap(end, wall) => attach(rect, end.outward, flap_profile(design, end, wall, rect))
    :tuck(end) => attach(rect, end.outward, rounded(width, height, min(height * 2, width) / 3))
    :tab_liner => attach(rect, :up, rounded(width, height, 2 * mm))
  }
}

// An outline has an edge along its own crease, and along that of each part that folds from it.
pub spec fn follows_creases(design: Design, part: Part, points: [Point]) -> Bool {
  every child: Part {
    if has_part(design, child)
        and parent_of(design, child) is some(parent)
        and (part == child or part == parent) {
      has_edge_along(points, layout.shared_edge(design, child, parent))
    }
  }
}

pub fn seam_taper(seam: Rect) -> Microns { min(seam.width(), seam.height()) / 4 }

// A thumb notch needs a tuck behind the front. A hang tab turns the lid round, which rules it out.
pub fn can_have_thumb_notch(design: Design) -> Bool { tucks_behind(design, :top, :front) }

pub fn thumb_notch(design: Design, wall: Wall) -> Rect? {
  if wall != :front or not design.wants_thumb_notch { return none }
  if not can_have_thumb_notch(design) { return none }
  face = layout.face(design, wall)
  radius = min(9 * mm, min(face.width() / 5, layout.bounds(design, :tuck(:top)).height() * 2 / 3))
  middle = face.center().x
  Rect { left: middle - radius, bottom: face.top - radius, right: middle + radius, top: face.top }
}

// A part's rectangle, without a hang tab or the band that a thumb notch is in.
pub fn plain_face(design: Design, part: Part) -> Rect {
  require has_part(design, part)

  :wall(wall) = part else return layout.bounds(design, part)
  var face = layout.face(design, wall)
  if thumb_notch(design, wall) is some(notch) { face.top = notch.bottom }
  face
}

fn wall_outline(rect: Rect, notch: Rect?) -> List<Point> {
  rect.corners() + curves.fit(curves.scoop, notch else return rect.corners())
}

// A profile is a flap's free edge, from right to left, as if its crease lay along the x axis. This
// closes it along that crease, and turns it to point outward.
fn attach(rect: Rect, outward: Direction, profile: [Point]) -> List<Point> {
  length = if outward is :up | :down { rect.width() } else { rect.height() }
  crease: List<Point> = [at(0, 0), at(length, 0)]
  (crease + profile).map(point => match outward {
    :up => at(rect.left + point.x, rect.bottom + point.y)
    :down => at(rect.left + point.x, rect.top - point.y)
    :left => at(rect.right - point.y, rect.bottom + point.x)
    :right => at(rect.left + point.y, rect.bottom + point.x)
  })
}

fn at(x: Microns, y: Microns) -> Point { Point { x, y } }

fn flap_profile(design: Design, end: End, wall: Wall, rect: Rect) -> List<Point> {
  (length, reach) = (rect.width(), rect.height())
  (shoulder, tip) = (layout.lock_shoulder(design), layout.lock_tip(design))
  match flap_at(design, end, wall) else panic("this design has no such flap") {
    :lid | :outer_seal | :single_seal => tapered(length, reach, 0)
    :inner_seal => tapered(length, reach, 1 * mm)
    :dust | :glued_dust => shouldered(length, reach)
    :lock_slot => {
      // The slot is a shoulder from each of the back's corners, of which the first is at x = 0.
      (from, to) = (shoulder, layout.front_span(design) - shoulder)
      slotted(length, reach, from - rect.left, to - rect.left, tip)
    }
    :lock_tongue => tongued(length, reach, shoulder, tip)
    :lock_side => hooked(length, reach, tip, is_back_on_left: wall == :left)
  }
}

fn tapered(length: Microns, reach: Microns, taper: Microns) -> List<Point> {
  [at(length - taper, reach), at(taper, reach)]
}

fn rounded(length: Microns, reach: Microns, radius: Microns) -> List<Point> {
  left = Rect { left: 0, bottom: reach - radius, right: radius, top: reach }
  right = Rect { ..left, left: length - radius, right: length }
  curves.fit(curves.top_right, right) + curves.fit(curves.top_left, left)
}

// A dust flap's square shoulders press on the tuck, which keeps the lid shut.
fn shouldered(length: Microns, reach: Microns) -> List<Point> {
  shoulder = reach / 5
  step = min(length, reach) / 12
  taper = min(length, reach) / 5
  [
    at(length, shoulder), at(length - step, shoulder + step), at(length - taper, reach),
    at(taper, reach), at(step, shoulder + step), at(0, shoulder),
  ]
}

fn slotted(
  length: Microns,
  reach: Microns,
  from: Microns,
  to: Microns,
  tip: Microns,
) -> List<Point> {
  [
    at(length, reach), at(to, reach), at(to, reach - tip),
    at(from, reach - tip), at(from, reach), at(0, reach),
  ]
}

fn tongued(length: Microns, reach: Microns, shoulder: Microns, tip: Microns) -> List<Point> {
  [
    at(length - shoulder, reach - tip), at(length - shoulder - tip / 3, reach),
    at(shoulder + tip / 3, reach), at(shoulder, reach - tip),
  ]
}

// This slopes from the back corner to the middle of the floor, and has its tip toward the front.
fn hooked(length: Microns, reach: Microns, tip: Microns, is_back_on_left: Bool) -> List<Point> {
  middle = length / 2
  if is_back_on_left {
    [at(length, reach), at(middle, reach), at(middle, reach - tip)]
  } else {
    [at(middle, reach - tip), at(middle, reach), at(0, reach)]
  }
}

// The hole in a hang tab. One that's too narrow for a euro slot gets a round hole.
pub fn hang_hole(design: Design) -> List<Point> {
  center = at(layout.front_span(design) / 2, layout.bounds(design, :wall(:back)).top - 12 * mm)
  if has_room_for_euro_slot(design) {
    return curves.fit(curves.euro_slot, Rect.around(center, 32 * mm, 10 * mm))
  }

  diameter = min(6 * mm, design.width * 2 / 5)
  curves.fit(curves.circle, Rect.around(center, diameter, diameter))
}

pub fn has_room_for_euro_slot(design: Design) -> Bool { design.width >= 42 * mm }
