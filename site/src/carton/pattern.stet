// The flat pattern, and the rules that every pattern keeps.
import ./design { Design }
import ./geometry { Point, Rect, has_edge_along, keeps_out_of, mm }
import ./layout
import ./markings { Glue }
import ./outlines
import ./parts { Part, all_parts, has_part, parent_of, position }

// The fold that joins a panel to its parent.
pub data Crease { parent: Part, line: Rect }

pub data Panel {
  part: Part,
  bounds: Rect,
  outline: List<Point>,
  crease: Crease?,
  hole: List<Point>?,
  glue: Glue?,
}

pub type Pattern { pub readonly panels: List<Panel> }
  // No panels overlap, since each stays inside its own rectangle, and those don't overlap.
  claim every panel in @panels {
    every point in panel.outline { panel.bounds.holds(point) }
  }
  claim every later in 0..@panels.size {
    every earlier in 0..later { are_separate(@panels[earlier], @panels[later]) }
  }
  // It's one piece, since every panel but the front is creased to one that comes before it.
  claim any panel in @panels { panel.part == :wall(:front) }
  claim every panel in @panels { (panel.crease is none) == (panel.part == :wall(:front)) }
  claim every panel in @panels {
    if panel.crease is some(crease) {
      position(crease.parent) < position(panel.part)
        and any parent in @panels { parent.part == crease.parent }
    }
  }
  // A crease runs along an edge of each of its two panels, and along no part of any other.
  claim every panel in @panels {
    every other in @panels { crease_is_right(panel, other) }
  }

spec fn are_separate(a: Panel, b: Panel) -> Bool {
  a.part != b.part and not a.bounds.overlaps(b.bounds)
}

spec fn crease_is_right(panel: Panel, other: Panel) -> Bool {
  crease = panel.crease else return true
  if other.part == panel.part or other.part == crease.parent {
    has_edge_along(other.outline, crease.line)
  } else {
    not other.bounds.intersection(crease.line).is_line()
  }
}

// It has just the panels that a design needs, each where the layout puts it.
pub spec fn Pattern.is_for(self, design: Design) -> Bool {
  (every part: Part { has_part(design, part) == @panels.any(it => it.part == part) })
    and every panel in @panels { is_laid_out(design, panel) and is_marked(design, panel) }
}

pub fn Pattern.new(design: Design) -> Pattern {
  claim result.is_for(design)

  var panels = List<Panel>()
  for at, part in all_parts {
    invariant every panel in panels { is_laid_out(design, panel) and position(panel.part) < at }
    invariant every later in 0..panels.size {
      every earlier in 0..later { panels[earlier].part != panels[later].part }
    }

    invariant every done: Part {
      if has_part(design, done) and position(done) < at {
        any panel in panels { panel.part == done }
      }
    }

    proof parts.position_is_index(at)
    if has_part(design, part) { panels.push(panel_for(design, part)) }
  }

  prove every a in panels {
    every b in panels { fit_together(a, b) }
  } by {
    laid_out_panels_fit(design, a, b)
  }

  Pattern { panels }
}

spec fn is_laid_out(design: Design, panel: Panel) -> Bool {
  has_part(design, panel.part)
    and panel.bounds == layout.bounds(design, panel.part)
    and panel.crease == crease_of(design, panel.part)
    and (every point in panel.outline { panel.bounds.holds(point) })
    and outlines.follows_creases(design, panel.part, panel.outline)
}

spec fn is_marked(design: Design, panel: Panel) -> Bool {
  is_in_tab = design.has_hang_tab and panel.part is :wall(:back) | :tab_liner
  panel.glue == markings.glue(design, panel.part)
    and (panel.hole is not none) == is_in_tab
    and (if parts.is_face(design, panel.part) {
      is_uncut(panel, outlines.plain_face(design, panel.part))
    })
    and if panel.hole is some(hole) { is_well_inside(hole, panel.bounds) }
}

spec fn is_uncut(panel: Panel, face: Rect) -> Bool {
  keeps_out_of(panel.outline, face)
    and if panel.hole is some(hole) {
      every point in hole { point.y >= face.top }
    }
}

// A hole that's a millimeter from all of its panel's edges can't cut a crease.
spec fn is_well_inside(hole: [Point], rect: Rect) -> Bool {
  hole.size >= 3 and every point in hole {
    rect.left + mm <= point.x <= rect.right - mm and rect.bottom + mm <= point.y <= rect.top - mm
  }
}

spec fn fit_together(a: Panel, b: Panel) -> Bool {
  (a.part == b.part or are_separate(a, b)) and crease_is_right(a, b)
}

proof fn laid_out_panels_fit(design: Design, a: Panel, b: Panel) {
  require is_laid_out(design, a) and is_laid_out(design, b)
  claim fit_together(a, b)

  layout.parts_keep_apart(design, a.part, b.part)
}

fn crease_of(design: Design, part: Part) -> Crease? {
  require has_part(design, part)
  claim never panics

  parent = try parent_of(design, part)
  Crease { parent, line: layout.shared_edge(design, part, parent) }
}

fn panel_for(design: Design, part: Part) -> Panel {
  require has_part(design, part)
  claim result.part == part and is_laid_out(design, result) and is_marked(design, result)

  Panel {
    part,
    bounds: layout.bounds(design, part),
    outline: outlines.outline(design, part),
    crease: crease_of(design, part),
    hole: hole_in(design, part),
    glue: markings.glue(design, part),
  }
}

// The liner's hole mirrors the tab's, so that the two line up once it's folded down.
fn hole_in(design: Design, part: Part) -> List<Point>? {
  require has_part(design, part)
  claim never panics
  claim if result is some(hole) { is_well_inside(hole, layout.bounds(design, part)) }

  fold = layout.bounds(design, :wall(:back)).top
  match part {
    :wall(:back) if design.has_hang_tab => outlines.hang_hole(design)
    :tab_liner => outlines.hang_hole(design).map(point => Point { ..point, y: 2 * fold - point.y })
    else => none
  }
}

// The smallest sheet that the pattern can be cut from, as it lies.
pub fn Pattern.sheet(self) -> Rect {
  claim every panel in @panels { result.contains(panel.bounds) }

  var sheet = @panels[0].bounds
  for panel in @panels { sheet = sheet.union(panel.bounds) }
  sheet
}
