// The design that's being worked on, which the browser keeps between visits.
import storage
import extra/undo { History }
import ./carton/carton { Carton }
import ./carton/design { Design }
import ./carton/dragging { Grip }
import ./carton/geometry { Microns }
import ./examples
import ./units { Unit }
import ./wording/lettering { Lettering }

// How far the window has been dragged. That only counts once it's let go.
data Drag { grip: Grip, right: Microns, up: Microns }

var drag: Drag? = none
var history = History<Design>.new()

// Undo mustn't take back what was done in another tab.
live saved = storage.slot("design", examples.soap, on.outside_change: @history.clear())

live saved_unit = storage.slot("unit", Unit.millimeters)

pub live unit = @saved_unit.value
pub live design = with_drag(@saved.value, @drag)
pub live carton = Carton(@design)
pub live lettering = Lettering(@carton)
pub live is_dragging = @drag is not none
pub live can_undo = @history.can_undo()
pub live can_redo = @history.can_redo()

fn with_drag(start: Design, drag: Drag?) -> Design {
  Drag { grip, right, up } = drag else return start
  if right == 0 and up == 0 { return start }
  Design { ..start, window: dragging.dragged(start, grip, right, up) }
}

// Another tab may have saved a change that this one hasn't heard of yet.
pub fn newest() -> Design {
  @saved.read_again()
  @saved.value
}

pub fn change(make_change: fn(edit Design)) {
  cancel_drag()
  var changed = newest()
  @history.change(edit changed, make_change)
  @saved.set(changed)
}

pub fn undo() {
  cancel_drag()
  var changed = newest()
  if @history.undo(edit changed) { @saved.set(changed) }
}

pub fn redo() {
  cancel_drag()
  var changed = newest()
  if @history.redo(edit changed) { @saved.set(changed) }
}

pub fn use_unit(chosen: Unit) { @saved_unit.set(chosen) }

pub fn grab_window(grip: Grip) { @drag = Drag { grip, right: 0, up: 0 } }

pub fn drag_window(right: Microns, up: Microns) {
  if @drag is some(held) { @drag = Drag { ..held, right, up } }
}

pub fn drop_window() {
  window = @design.window
  change(it => it.window = window)
}

pub fn cancel_drag() { @drag = none }
