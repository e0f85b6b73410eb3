// Where each panel goes on the sheet. All of the allowances for thickness are made here.
//
// Board bends around the middle of its thickness, so a crease lies half a thickness beyond the
// space that it has to enclose. The carton's back right corner is at x = 0, and its inside floor
// is at y = 0.
import ./design { Design, Wall }
import ./geometry { Microns, Rect, mm }
import ./parts { End, Flap, Part, flap_at, has_part, has_tab_at, lid_wall, parent_of, tucks_behind }

// How far a hang tab stands above the closed lid.
pub const tab_height = 26 * mm

// The play that lets one panel slide past another.
const slack = 200

fn half_thickness(design: Design) -> Microns { (design.thickness + 1) / 2 }

// The board that lies against the inside of a wall at one end: a tuck, a tab's liner, or both.
fn lining_at(design: Design, end: End, wall: Wall) -> Microns {
  tuck = if tucks_behind(design, end, wall) { design.thickness } else { 0 }
  liner = if has_tab_at(design, end, wall) { design.thickness } else { 0 }
  tuck + liner
}

fn lining(design: Design, wall: Wall) -> Microns {
  max(lining_at(design, :top, wall), lining_at(design, :bottom, wall))
}

// The front's width from crease to crease, with half of each side wall and all of the seam.
pub fn front_span(design: Design) -> Microns {
  design.width + 2 * design.clearance + 2 * design.thickness
}

// A side's width from crease to crease, with half of the front and the back, and their linings.
pub fn side_span(design: Design) -> Microns {
  linings = lining(design, :front) + lining(design, :back)
  design.depth + 2 * design.clearance + design.thickness + linings
}

pub fn inside_height(design: Design) -> Microns { design.height + 2 * design.clearance }

// How far the product's front is behind the middle of the front wall's board.
pub fn product_setback(design: Design) -> Microns {
  half_thickness(design) + lining(design, :front) + design.clearance
}

// How far a wall goes past the floor or the ceiling. It rises by one thickness for each flap that
// its own flap has to fold over.
fn rim(design: Design, end: End, wall: Wall) -> Microns {
  if flap_at(design, end, wall) is some(flap) {
    return flap.layer * design.thickness + half_thickness(design)
  }

  if lining_at(design, end, wall) > 0 { 2 * design.thickness } else { 0 }
}

// The part of a wall that encloses the product, which leaves out a hang tab.
pub fn face(design: Design, wall: Wall) -> Rect {
  (front, side) = (front_span(design), side_span(design))
  (left, right) = match wall {
    // The back stops a thickness short of its corner, so that the seam turns inside the right wall.
    :back => (design.thickness, front)
    :left => (front, front + side)
    :front => (front + side, 2 * front + side)
    // The last wall stops at the inside of the back, so that its cut edge can't snag.
    :right => (2 * front + side, 2 * front + 2 * side - half_thickness(design))
  }

  top = inside_height(design) + rim(design, :top, wall)
  Rect { left, bottom: -rim(design, :bottom, wall), right, top }
}

// The rectangle that a part is cut from.
pub fn bounds(design: Design, part: Part) -> Rect {
  require has_part(design, part)
  claim never panics

  match part {
    :wall(wall) => wall_bounds(design, wall)
    :seam => seam_bounds(design)
    :flap(end, wall) => flap_bounds(design, end, wall)
    :tuck(end) => tuck_bounds(design, end)
    :tab_liner => liner_bounds(design)
  }
}

pub fn shared_edge(design: Design, a: Part, b: Part) -> Rect {
  require has_part(design, a) and has_part(design, b)
  claim never panics

  bounds(design, a).intersection(bounds(design, b))
}

fn seam_bounds(design: Design) -> Rect {
  right = face(design, :back).left
  width = (design.depth * 2 / 5).clamp(7 * mm, 15 * mm)
  Rect { left: right - width, bottom: 0, right, top: inside_height(design) }
}

fn wall_bounds(design: Design, wall: Wall) -> Rect {
  rect = face(design, wall)
  if has_tab_at(design, :top, wall) { Rect { ..rect, top: rect.top + tab_height } } else { rect }
}

fn flap_bounds(design: Design, end: End, wall: Wall) -> Rect {
  flap = flap_at(design, end, wall) else panic("this design has no such flap")
  rect = beyond(face(design, wall), end, flap_reach(design, end, wall, flap))
  match flap {
    :lid | :inner_seal | :outer_seal | :single_seal | :lock_tongue => rect
    :lock_slot => between_seam_and_left(design, rect)
    :dust | :glued_dust | :lock_side => between_front_and_back(design, end, wall, rect)
  }
}

// Trims a side's flap so that it drops between the front and the back, and whatever lines them.
fn between_front_and_back(design: Design, end: End, wall: Wall, rect: Rect) -> Rect {
  at_back = setback(design, lining_at(design, end, :back))
  at_front = setback(design, lining_at(design, end, :front))
  (left, right) = if wall == :left { (at_back, at_front) } else { (at_front, at_back) }
  Rect { ..rect, left: rect.left + left, right: rect.left + side_span(design) - right }
}

// Trims the back's flap so that it drops between the seam and the left wall.
fn between_seam_and_left(design: Design, rect: Rect) -> Rect {
  Rect { ..rect, left: setback(design, design.thickness), right: rect.right - setback(design, 0) }
}

// How far a panel keeps from a corner, to slide past that wall and the board that lines it.
fn setback(design: Design, lined_by: Microns, play: Microns = slack) -> Microns {
  half_thickness(design) + lined_by + play
}

fn flap_reach(design: Design, end: End, wall: Wall, flap: Flap) -> Microns {
  across = side_span(design)
  match flap {
    :dust => min(design.width * 9 / 20, design.depth * 2 / 3)
    :glued_dust => design.width * 9 / 20
    :lid => across - lining_at(design, end, wall.opposite())
    :inner_seal => across - design.thickness
    :outer_seal => across
    :single_seal => {
      play = min(design.thickness / 2, slack)
      across - setback(design, lining_at(design, end, :back), play: play)
    }
    :lock_slot | :lock_tongue => across / 2 + lock_tip(design)
    :lock_side => lock_shoulder(design) + lock_tip(design)
  }
}

// A snap lock's flaps all meet on the middle line of the floor, this far from each side wall.
pub fn lock_shoulder(design: Design) -> Microns {
  min(design.depth / 2, design.width / 4) + design.thickness
}

// How far a snap lock's flaps go on past that point, to catch behind each other.
pub fn lock_tip(design: Design) -> Microns {
  min(design.depth / 4, design.width / 5).clamp(0, 20 * mm)
}

fn tuck_bounds(design: Design, end: End) -> Rect {
  lid = flap_bounds(design, end, lid_wall(design, end))
  reach = min((design.depth / 2).clamp(9 * mm, 22 * mm), design.height * 9 / 20)
  between_sides(design, beyond(lid, end, reach))
}

// The part of a wall that has a tuck behind it, once the carton is closed.
pub fn over_tuck(design: Design, end: End, wall: Wall) -> Rect? {
  claim never panics

  if not tucks_behind(design, end, wall) { return none }
  (hinged, reach) = (face(design, lid_wall(design, end)), tuck_bounds(design, end).height())
  rect = between_sides(design, face(design, wall))
  match end {
    :top => Rect { ..rect, bottom: hinged.top - reach, top: hinged.top }
    :bottom => Rect { ..rect, bottom: hinged.bottom, top: hinged.bottom + reach }
  }
}

// The liner goes on down inside the carton, so that the tab doesn't bend at its foot.
fn liner_bounds(design: Design) -> Rect {
  reach = tab_height + 2 * design.thickness + min(10 * mm, design.height / 4)
  between_sides(design, beyond(wall_bounds(design, :back), :top, reach))
}

// Centers a panel between the side walls, and trims it so that it slides in past the seam.
fn between_sides(design: Design, rect: Rect) -> Rect {
  inset = setback(design, design.thickness)
  Rect { ..rect, left: rect.right - front_span(design) + inset, right: rect.right - inset }
}

fn beyond(rect: Rect, end: End, reach: Microns) -> Rect {
  match end {
    :top => Rect { ..rect, bottom: rect.top, top: rect.top + reach }
    :bottom => Rect { ..rect, bottom: rect.bottom - reach, top: rect.bottom }
  }
}

// The width, depth and height of the space that's kept clear for the product.
pub fn inside_size(design: Design) -> [Microns; 3] {
  [design.width + 2 * design.clearance, design.depth + 2 * design.clearance, inside_height(design)]
}

// The closed carton's width, depth and height, without any hang tab.
pub fn outside_size(design: Design) -> [Microns; 3] {
  ends = End.all.sum(end => end_thickness(design, end))
  [
    front_span(design) + design.thickness,
    side_span(design) + design.thickness,
    inside_height(design) + ends,
  ]
}

fn end_thickness(design: Design, end: End) -> Microns {
  outermost = Wall.all.filter_map(wall => flap_at(design, end, wall)?.layer).max() else return 0
  (outermost + 1) * design.thickness
}

// At the top, a lid or a glued flap is creased at least a thickness above both sides, so it folds
// over their flaps. fit.stet proves that flaps don't collide, but not that both sides' go under.
pub proof fn a_top_folds_over_the_sides(design: Design, side: Wall, other: Wall) {
  require side.is_side() and not other.is_side()
  claim if flap_at(design, :top, other) is not none {
    face(design, other).top - face(design, side).top >= design.thickness
  }
}

// Even the smallest carton's creases are long enough to perforate.
pub proof fn creases_are_long(design: Design, part: Part) {
  require has_part(design, part)
  claim if parent_of(design, part) is some(parent) {
    line = shared_edge(design, part, parent)
    line.is_in_reach() and line.is_line() and line.width() + line.height() >= 7 * mm
  }
}

pub proof fn parts_keep_apart(design: Design, part: Part, other: Part) {
  require has_part(design, part) and has_part(design, other)
  claim part == other or not bounds(design, part).overlaps(bounds(design, other))
  claim if parent_of(design, part) is some(parent) and other != part and other != parent {
    not bounds(design, other).intersection(shared_edge(design, part, parent)).is_line()
  }
}
