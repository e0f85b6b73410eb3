// Moves a window, and shrinks it if need be, to a place on its wall where it can be cut.
import ./design { Design, Offset, WindowPlan, WindowSide, smallest_window }
import ./geometry { Microns, Rect, mm }
import ./layout
import ./markings
import ./outlines
import ./parts { Part }
import ./pattern { Pattern }
import ./windows { area, is_clear, margin, middle_of }

// What "Make it fit" makes of a refused window. It's none if the wall is too small for any.
pub fn fitted(design: Design) -> WindowPlan? {
  spec asked = design.window
  claim never panics
  claim if result is some(plan) {
    is_allowed(plan, design)
      and (plan.wall, plan.shape) == (asked.wall, asked.shape)
      and plan.width <= asked.width
      and plan.height <= asked.height
  }

  claim if result is none {
    every plan: WindowPlan { plan.wall != asked.wall or not is_allowed(plan, design) }
  }

  // It's only made smaller if there's no place on the wall for its size, or to clear a tuck.
  claim every plan: WindowPlan {
    if plan.wall == asked.wall and size_of(plan) == size_of(asked) and is_allowed(plan, design) {
      result is some(found)
        and (size_of(found) == size_of(asked) or has_place(found, design, :avoided))
    }
  }

  nearest(design, :avoided) else nearest(design, :ignored)
}

pub type Tucks = avoided | ignored

// The window, moved and if need be made smaller, so that it has a place on the same wall. It's none
// if that wall has no place for any.
pub fn nearest(design: Design, tucks: Tucks) -> WindowPlan? {
  spec asked = design.window
  claim never panics
  claim if result is some(plan) {
    has_place(plan, design, tucks)
      and plan.shape == asked.shape
      and plan.width <= asked.width
      and plan.height <= asked.height
  }

  claim if result is none {
    every plan: WindowPlan { not has_place(plan, design, tucks) }
  }

  // If there's a place for its size, it keeps that size, and goes no farther than to that place.
  claim every plan: WindowPlan {
    if size_of(plan) == size_of(asked) and has_place(plan, design, tucks) {
      result is some(found) and is_as_near(found, plan, asked)
    }
  }

  room = if tucks == :avoided { room_between_tucks(design) } else { free_room(design) }
  notch = outlines.thumb_notch(design, design.window.wall) else return fitted_in(room, design)
  under = fitted_in(Rect { ..room, top: min(room.top, notch.bottom) }, design)
  right = fitted_in(Rect { ..room, left: notch.right }, design)
  left = fitted_in(Rect { ..room, right: notch.left }, design)
  nearer(design.window, under, nearer(design.window, right, left))
}

// Of two windows, the one that's more like what was asked for. Keeping its size comes first.
fn nearer(asked: WindowPlan, first: WindowPlan?, second: WindowPlan?) -> WindowPlan? {
  a = first else return second
  b = second else return first
  (a_is_whole, b_is_whole) = (size_of(a) == size_of(asked), size_of(b) == size_of(asked))
  if a_is_whole != b_is_whole {
    return if a_is_whole { a } else { b }
  }

  if difference(a, asked) <= difference(b, asked) { a } else { b }
}

fn difference(a: WindowPlan, b: WindowPlan) -> Microns {
  moved = (a.across - b.across).abs() + (a.up - b.up).abs()
  moved + (a.width - b.width).abs() + (a.height - b.height).abs()
}

fn size_of(plan: WindowPlan) -> (Microns, Microns) { (plan.width, plan.height) }

// Rounding may add half a millimeter across, and as much up or down.
spec fn is_as_near(found: WindowPlan, other: WindowPlan, asked: WindowPlan) -> Bool {
  size_of(found) == size_of(asked) and distance(found, asked) <= distance(other, asked) + mm
}

spec fn distance(a: WindowPlan, b: WindowPlan) -> Microns {
  (a.across - b.across).abs() + (a.up - b.up).abs()
}

pub spec fn has_place(plan: WindowPlan, design: Design, tucks: Tucks) -> Bool {
  plan.wall == design.window.wall
    and is_allowed(plan, design)
    and (tucks == :ignored or not is_over_a_tuck(area(Design { ..design, window: plan }), design))
}

spec fn is_over_a_tuck(rect: Rect, design: Design) -> Bool {
  layout.over_tuck(design, :top, design.window.wall)?.overlaps(rect) == true
    or layout.over_tuck(design, :bottom, design.window.wall)?.overlaps(rect) == true
}

pub spec fn is_allowed(plan: WindowPlan, design: Design) -> Bool {
  is_free(area(Design { ..design, window: plan }).grown(margin), design)
}

pub spec fn is_free(rect: Rect, design: Design) -> Bool {
  free_room(design).contains(rect)
    and outlines.thumb_notch(design, design.window.wall)?.overlaps(rect) != true
}

pub spec fn can_frame_a_window(rect: Rect) -> Bool {
  min(rect.right - rect.left, rect.top - rect.bottom) >= smallest_window + 2 * margin
}

// `fitted` looks at one wall, and `refusal` at the whole pattern, so this shows that they agree.
pub proof fn free_is_clear(rect: Rect, design: Design, pattern: Pattern) {
  require pattern.is_for(design)
  require can_frame_a_window(rect)
  claim is_free(rect, design) == is_clear(rect, design, pattern)

  if is_free(rect, design) {
    prove every panel in pattern.panels {
      panel.crease?.line.overlaps(rect) != true and panel.glue?.area.overlaps(rect) != true
    } by {
      free_board_has_no_joint(rect, design, panel.part)
    }
  } else {
    prove parts.has_part(design, :wall(design.window.wall))
  }
}

proof fn free_board_has_no_joint(rect: Rect, design: Design, part: Part) {
  require is_free(rect, design) and rect.has_area() and parts.has_part(design, part)
  claim markings.glue(design, part)?.area.overlaps(rect) != true
  claim if parts.parent_of(design, part) is some(parent) {
    not layout.shared_edge(design, part, parent).overlaps(rect)
  }

  layout.parts_keep_apart(design, part, :wall(design.window.wall))
}

fn fitted_in(board: Rect, design: Design) -> WindowPlan? {
  spec asked = design.window
  spec is_on_wall = layout.face(design, asked.wall).contains(board)
  claim every other: WindowPlan {
    frame = area(Design { ..design, window: other }).grown(margin)
    is_alike = other.wall == asked.wall and size_of(other) == size_of(asked)
    if is_on_wall and is_alike and board.contains(frame) {
      result is some(found) and is_as_near(found, other, asked)
    }
  }

  (plan, room) = (design.window, board.grown(-margin))
  middle = middle_of(design, plan.wall)
  (width, across) = squeeze(plan.width, plan.across, room.left - middle.x, room.right - middle.x)
  (height, up) = squeeze(plan.height, plan.up, room.bottom - middle.y, room.top - middle.y)
  WindowPlan {
    ..plan,
    width: try WindowSide.of(width),
    height: try WindowSide.of(height),
    across: try Offset.of(across),
    up: try Offset.of(up),
  }
}

// Fits a length and its middle between two limits. Those are first brought in to half millimeters,
// so that the answer is a tidy number, unless that would take room that the window needs.
fn squeeze(length: Microns, middle: Microns, from: Microns, to: Microns) -> (Microns, Microns) {
  step = mm / 2
  tidy = (-((-from).floor_div(step)) * step, to.floor_div(step) * step)
  needed = if length <= to - from { length } else { smallest_window }
  (low, high) = if tidy.1 - tidy.0 >= needed { tidy } else { (from, to) }
  size = min(length, high - low)
  (size, min(max(middle - size / 2, low), high - size) + size / 2)
}

// The part of the window's wall that has no glue.
fn free_room(design: Design) -> Rect {
  spec face = layout.face(design, design.window.wall)
  spec landing = markings.landing(design, design.window.wall)
  claim never panics
  claim face.contains(result) and result.has_area() and landing?.overlaps(result) != true
  claim every rect: Rect {
    if can_frame_a_window(rect) and face.contains(rect) {
      result.contains(rect) or landing?.overlaps(rect) == true
    }
  }

  wall = design.window.wall
  var room = layout.face(design, wall)
  if markings.landing(design, wall) is some(glue) {
    // The seam lands along the right side's far edge, and a tab's liner along the top of the back.
    if wall == :right { room.right = glue.left } else { room.top = glue.bottom }
  }

  room
}

// A tuck needs no margin, so a window's margin may lie over one.
fn room_between_tucks(design: Design) -> Rect {
  claim never panics
  claim free_room(design).contains(result) and result.has_area()
  claim every frame: Rect {
    if can_frame_a_window(frame) and free_room(design).contains(frame) {
      result.contains(frame) != is_over_a_tuck(frame.grown(-margin), design)
    }
  }

  wall = design.window.wall
  var room = free_room(design)
  if layout.over_tuck(design, :top, wall) is some(tuck) {
    room.top = min(room.top, tuck.bottom + margin)
  }

  if layout.over_tuck(design, :bottom, wall) is some(tuck) {
    room.bottom = max(room.bottom, tuck.top - margin)
  }

  room
}
