// The design that's being worked on.
import ./carton/carton { Carton }
import ./carton/design { Design }
import ./carton/dragging { Grip }
import ./carton/geometry { Microns }
import ./units { Unit }

// How far the window has been dragged. That only counts once it's let go.
data Drag { grip: Grip, right: Microns, up: Microns }

var settled = Design { wants_window: true }
var drag: Drag? = none

pub var unit = Unit.millimeters
pub live design = with_drag(@settled, @drag)
pub live carton = Carton(@design)

fn with_drag(start: Design, drag: Drag?) -> Design {
  Drag { grip, right, up } = drag else return start
  if right == 0 and up == 0 { return start }
  Design { ..start, window: dragging.dragged(start, grip, right, up) }
}

pub fn change(make_change: fn(edit Design)) {
  cancel_drag()
  var changed = @settled
  make_change(edit changed)
  @settled = changed
}

pub fn use_unit(chosen: Unit) { @unit = chosen }

pub fn grab_window(grip: Grip) { @drag = Drag { grip, right: 0, up: 0 } }

pub fn drag_window(right: Microns, up: Microns) {
  if @drag is some(held) { @drag = Drag { ..held, right, up } }
}

pub fn drop_window() {
  window = @design.window
  change(it => it.window = window)
}

pub fn cancel_drag() { @drag = none }
