// Proves that no knife or fold comes near the wording. Nothing here is built into the page, and it
// takes the 4 mm from README.md's rules for wording, and not from the rooms.
import ../carton/carton { Carton }
import ../carton/design { Design, Face }
import ../carton/geometry { Point, Rect }
import ../carton/layout
import ../carton/outlines
import ../carton/parts { Part, is_face }
import ../carton/pattern { Panel }
import ../carton/windows
import ./lettering
import ./rooms

pub proof fn every_line_keeps_its_distance(carton: Carton, face: Face) {
  claim if lettering.outcome(carton, face) is :printed(part, block) {
    shows_as(face, part, carton.design)
      and every line in block.lines { is_safe(line.area, part, carton) }
  }

  if lettering.outcome(carton, face) is :printed(part, block) {
    prove every line in block.lines { is_safe(line.area, part, carton) } by {
      a_room_is_safe(carton, face, part, block.room, line.area)
    }
  }
}

spec fn shows_as(face: Face, part: Part, design: Design) -> Bool {
  match part {
    :wall(wall) => wall.title == face.title
    :flap(end, _) => end.title == face.title and is_face(design, part)
    else => false
  }
}

spec fn is_safe(area: Rect, part: Part, carton: Carton) -> Bool {
  design = carton.design
  layout.bounds(design, part).grown(-4000).contains(area)
    and (if carton.window is :cut(outline) { is_far_from_cut(area, outline) })
    and every panel in carton.pattern.panels { is_far_from_lines(area, panel) }
}

spec fn is_far_from_lines(area: Rect, panel: Panel) -> Bool {
  is_far_from_cut(area, panel.outline)
    and (if panel.hole is some(hole) { is_far_from_cut(area, hole) })
    and (if panel.crease is some(crease) { is_far(area, crease.line) })
}

spec fn is_far_from_cut(area: Rect, ring: [Point]) -> Bool {
  last = ring.last() else return true
  is_far(area, Rect.between(last, ring[0]))
    and every i in 1..ring.size { is_far(area, Rect.between(ring[i - 1], ring[i])) }
}

spec fn is_far(a: Rect, b: Rect) -> Bool {
  max(b.left - a.right, a.left - b.right) >= 4000 or max(b.bottom - a.top, a.bottom - b.top) >= 4000
}

proof fn a_room_is_safe(carton: Carton, face: Face, part: Part, room: Rect, area: Rect) {
  require rooms.part_for(carton.design, face) == part
  require rooms.on_part(carton, part).has(room) and room.contains(area)
  require area.left <= area.right and area.bottom <= area.top
  claim is_safe(area, part, carton)

  spec design = carton.design
  prove is_face(design, part) and outlines.plain_face(design, part).grown(-4000).contains(area)
  prove every panel in carton.pattern.panels { is_far_from_lines(area, panel) } by {
    no_line_is_near(carton, part, panel, area)
  }

  if carton.window is :cut(outline) {
    layout.parts_keep_apart(design, part, :wall(design.window.wall))
    a_cut_is_as_far_as_its_bounds(area, outline, windows.area(design))
  }
}

proof fn no_line_is_near(carton: Carton, part: Part, panel: Panel, area: Rect) {
  require is_face(carton.design, part) and carton.pattern.panels.has(panel)
  require outlines.plain_face(carton.design, part).grown(-4000).contains(area)
  claim is_far_from_lines(area, panel)

  layout.parts_keep_apart(carton.design, part, panel.part)
  if panel.part != part {
    a_cut_is_as_far_as_its_bounds(area, panel.outline, panel.bounds)
    if panel.hole is some(hole) { a_cut_is_as_far_as_its_bounds(area, hole, panel.bounds) }
  } else if panel.crease is some(crease) {
    layout.parts_keep_apart(carton.design, part, crease.parent)
  }
}

proof fn a_cut_is_as_far_as_its_bounds(area: Rect, ring: [Point], bounds: Rect) {
  require is_far(area, bounds) and every point in ring { bounds.holds(point) }
  claim is_far_from_cut(area, ring)
}
