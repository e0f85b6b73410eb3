// What's marked on each panel: where the glue goes, and which way is up.
import ./design { Design, Wall }
import ./geometry { Direction, Rect, mm }
import ./layout
import ./outlines
import ./parts { Part, flap_at, has_part }

pub data Glue { area: Rect, is_on_reverse: Bool = false }

// Glue is kept this far from a flap's edges, so that it doesn't squeeze out.
const glue_margin = 1 * mm

pub fn glue(design: Design, part: Part) -> Glue? {
  require has_part(design, part)
  claim never panics
  claim if part is :wall(wall) { result?.area == landing(design, wall) }
  claim if result is some(mark) {
    mark.area.has_area() and layout.bounds(design, part).contains(mark.area)
  }

  rect = layout.bounds(design, part)
  match part {
    :seam => Glue { area: seam_glue(rect) }
    :flap(end, wall) if flap_at(design, end, wall) is some(:inner_seal) => Glue {
      area: rect.grown(-2 * glue_margin),
    }
    :flap(end, wall) if flap_at(design, end, wall) is some(:glued_dust) => Glue {
      area: rect.grown(-min(rect.width(), rect.height()) / 5),
    }
    :tab_liner => Glue { area: rect.grown(-glue_margin), is_on_reverse: true }
    :wall(wall) => Glue { area: try landing(design, wall), is_on_reverse: true }
    else => none
  }
}

fn seam_glue(seam: Rect) -> Rect {
  taper = outlines.seam_taper(seam)
  Rect { ..seam, bottom: seam.bottom + taper, top: seam.top - taper }.grown(-glue_margin)
}

// Where another panel is glued to the inside of a wall.
pub fn landing(design: Design, wall: Wall) -> Rect? {
  match wall {
    :right => seam_landing(design)
    :back if design.has_hang_tab => liner_landing(design)
    else => none
  }
}

fn seam_landing(design: Design) -> Rect {
  seam = layout.bounds(design, :seam)
  right = layout.face(design, :right).right
  Rect { ..seam, left: right - seam.width(), right }
}

fn liner_landing(design: Design) -> Rect {
  liner = layout.bounds(design, :tab_liner)
  Rect { ..liner, bottom: liner.bottom - liner.height(), top: liner.bottom }
}

// Which way artwork has to point on the sheet, to be upright on the closed carton. The top is read
// from in front, and so is the bottom once the carton is tipped back.
pub table upright(part: Part) -> Direction {
  :wall(_) or :seam or :flap(_, :front)        => :up
  :flap(_, :back) or :tuck(_) or :tab_liner    => :down
  :flap(:top, :left) or :flap(:bottom, :right) => :left
  :flap(:top, :right) or :flap(:bottom, :left) => :right
}
