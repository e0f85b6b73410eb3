// Where each face is on the sheet, and the room that it has for wording.
import ../carton/carton { Carton }
import ../carton/design { Design, Face }
import ../carton/geometry { Rect, mm }
import ../carton/layout
import ../carton/outlines
import ../carton/parts { Part, has_part, lid_wall }
import ../carton/windows

const margin = 4 * mm

// The panel that shows as a face of the closed carton. An open end has none, and nor does a snap
// lock, which shows parts of four.
pub fn part_for(design: Design, face: Face) -> Part? {
  match face {
    :front => :wall(:front)
    :back => :wall(:back)
    :left => :wall(:left)
    :right => :wall(:right)
    :top => match design.top {
      :tuck => :flap(:top, lid_wall(design, :top))
      :sealed => :flap(:top, :front)
      :open => none
    }
    :bottom => match design.bottom {
      :reverse_tuck | :straight_tuck => :flap(:bottom, lid_wall(design, :bottom))
      :sealed => :flap(:bottom, :front)
      :snap_lock | :open => none
    }
  }
}

// There's one room, or four round a window that's cut. A room may have no area.
pub fn on_part(carton: Carton, part: Part) -> List<Rect> {
  require has_part(carton.design, part)

  design = carton.design
  room = whole_face(design, part).grown(-margin)
  if carton.window is not :cut(_) or part != :wall(design.window.wall) { return [room] }
  frame = windows.area(design).grown(margin)
  [
    Rect { ..room, bottom: frame.top },
    // A window beside the thumb notch may be higher than all of the room.
    Rect { ..room, top: min(room.top, frame.bottom) },
    Rect { ..room, right: frame.left },
    Rect { ..room, left: frame.right },
  ]
}

// This leaves out a hang tab, and the band that a thumb notch is in.
fn whole_face(design: Design, part: Part) -> Rect {
  require has_part(design, part)

  :wall(wall) = part else return layout.bounds(design, part)
  var face = layout.face(design, wall)
  if outlines.thumb_notch(design, wall) is some(notch) { face.top = notch.bottom }
  face
}
