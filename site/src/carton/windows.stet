// Where a window is, and why it's refused if it may not go there.
import ./design { Design, Wall }
import ./geometry { Point, Rect, mm }
import ./layout
import ./outlines
import ./parts { Part }
import ./pattern { Pattern }

// A narrower strip of board than this, beside a window, would tear or buckle as it's folded.
pub const margin = 4 * mm

// A crease is named by its two panels, and a glue area by the panel that it's on.
pub type Obstacle = crease(Part, Part) | glue(Part) | edge | off_wall | thumb_notch

// If the window doesn't cross the obstacle, it comes within the margin of it.
pub data Refusal { obstacle: Obstacle, crosses: Bool }

pub fn middle_of(design: Design, wall: Wall) -> Point {
  Point { x: layout.face(design, wall).center().x, y: layout.inside_height(design) / 2 }
}

// The rectangle round the window that was asked for.
pub fn area(design: Design) -> Rect {
  claim result.right - result.left == design.window.width
  claim result.top - result.bottom == design.window.height

  plan = design.window
  middle = middle_of(design, plan.wall)
  Rect.around(Point { x: middle.x + plan.across, y: middle.y + plan.up }, plan.width, plan.height)
}

pub fn refusal(design: Design, pattern: Pattern) -> Refusal? {
  if obstacle_in(area(design), design, pattern) is some(obstacle) {
    return Refusal { obstacle, crosses: true }
  }

  Refusal { obstacle: try obstacle_in(area(design).grown(margin), design, pattern), crosses: false }
}

fn obstacle_in(rect: Rect, design: Design, pattern: Pattern) -> Obstacle? {
  claim if result is some(obstacle) { is_in(obstacle, rect, design, pattern) }
  claim if result is none { is_clear(rect, design, pattern) }
  claim if result is some(:edge | :off_wall | :thumb_notch) { misses_joints(rect, pattern) }

  for panel in pattern.panels {
    if panel.crease is some(crease) and crease.line.overlaps(rect) {
      return :crease(crease.parent, panel.part)
    }

    if panel.glue is some(glue) and glue.area.overlaps(rect) { return :glue(panel.part) }
  }

  wall = design.window.wall
  if not layout.face(design, wall).overlaps(rect) { return :off_wall }
  if not layout.face(design, wall).contains(rect) { return :edge }
  if outlines.thumb_notch(design, wall) is some(notch) and notch.overlaps(rect) {
    return :thumb_notch
  }

  none
}

pub spec fn is_clear(rect: Rect, design: Design, pattern: Pattern) -> Bool {
  layout.face(design, design.window.wall).contains(rect)
    and outlines.thumb_notch(design, design.window.wall)?.overlaps(rect) != true
    and misses_joints(rect, pattern)
}

pub spec fn misses_joints(rect: Rect, pattern: Pattern) -> Bool {
  every panel in pattern.panels {
    panel.crease?.line.overlaps(rect) != true and panel.glue?.area.overlaps(rect) != true
  }
}

pub spec fn is_in(obstacle: Obstacle, rect: Rect, design: Design, pattern: Pattern) -> Bool {
  face = layout.face(design, design.window.wall)
  match obstacle {
    :crease(parent, part) => any panel in pattern.panels {
      panel.part == part
        and panel.crease is some(crease)
        and crease.parent == parent
        and crease.line.overlaps(rect)
    }
    :glue(part) => any panel in pattern.panels {
      panel.part == part and panel.glue?.area.overlaps(rect) == true
    }
    :edge => face.overlaps(rect) and not face.contains(rect)
    :off_wall => not face.overlaps(rect)
    :thumb_notch => outlines.thumb_notch(design, design.window.wall)?.overlaps(rect) == true
  }
}
