// Where each face is on the sheet, and the room that it has for wording.
import ../carton/carton { Carton }
import ../carton/design { Design, Face }
import ../carton/geometry { Rect, mm }
import ../carton/outlines
import ../carton/parts { Part, has_part, lid_wall }
import ../carton/windows

const margin = 4 * mm

// The panel that shows as a face of the closed carton. An open end has none, and nor does a snap
// lock, which shows parts of four.
pub fn part_for(design: Design, face: Face) -> Part? {
  match face {
    :front => :wall(:front)
    :back => :wall(:back)
    :left => :wall(:left)
    :right => :wall(:right)
    :top => match design.top {
      :tuck => :flap(:top, lid_wall(design, :top))
      :sealed => :flap(:top, :front)
      :open => none
    }
    :bottom => match design.bottom {
      :reverse_tuck | :straight_tuck => :flap(:bottom, lid_wall(design, :bottom))
      :sealed => :flap(:bottom, :front)
      :snap_lock | :open => none
    }
  }
}

// There's one room, or four round a window that's cut. A room may have no area.
pub fn on_part(carton: Carton, part: Part) -> List<Rect> {
  require has_part(carton.design, part)

  design = carton.design
  room = outlines.plain_face(design, part).grown(-margin)
  if not carton.has_window_in(part) { return [room] }
  room.strips_round(windows.area(design).grown(margin))
}
