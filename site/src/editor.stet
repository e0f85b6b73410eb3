// The design that's being worked on.
import ./carton/carton { Carton }
import ./carton/design { Design }
import ./units { Unit }

pub var design = Design { wants_window: true }
pub var unit = Unit.millimeters
pub live carton = Carton(@design)

pub fn change(make_change: fn(edit Design)) {
  var changed = @design
  make_change(edit changed)
  @design = changed
}

pub fn use_unit(chosen: Unit) { @unit = chosen }
