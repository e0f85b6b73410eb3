// The order in which a carton is put together. Progress runs from 0, flat, to 1, closed.
import ../carton/design { Design, Wall }
import ../carton/parts { End, Flap, flap_at }

pub type Step = tab | walls | flaps(End, Flap) | product

pub fn steps(design: Design) -> List<Step> {
  var all = List<Step>()
  if design.has_hang_tab { all.push(:tab) }
  all.push(:walls)
  all.append(closing(design, :bottom))
  all.push(:product)
  all + closing(design, :top)
}

// An end is closed from its innermost flaps outward.
fn closing(design: Design, end: End) -> List<Step> {
  flaps = [Wall.left, Wall.back, Wall.front].filter_map(wall => flap_at(design, end, wall))
  flaps.sorted_by(flap => flap.layer).map(flap => Step.flaps(end, flap))
}

fn Step.seconds(self) -> F64 {
  if self == :walls { 2.2 } else { 0.9 }
}

pub fn total_seconds(design: Design) -> F64 { steps(design).sum(step => step.seconds()) }

// How much of a step is done, from 0 to 1.
pub fn done(design: Design, step: Step, progress: F64) -> F64 {
  all = steps(design)
  start = all[..all.find(step) else panic("this design has no such step")].sum(it => it.seconds())
  eased(((progress * total_seconds(design) - start) / step.seconds()).clamp(0.0, 1.0))
}

// Makes a movement from 0 to 1 start and stop gently.
pub fn eased(fraction: F64) -> F64 { fraction * fraction * (3.0 - 2.0 * fraction) }

fn index_at(design: Design, progress: F64) -> Size {
  steps(design).find_last_where(step => done(design, step, progress) > 0.0) else 0
}

pub fn step_at(design: Design, progress: F64) -> Step { steps(design)[index_at(design, progress)] }

pub fn caption(design: Design, progress: F64) -> Text {
  if progress <= 0.0 { return "Cut out the pattern, and score its creases." }
  if progress >= 1.0 { return "Ready for the shelf." }
  (all, at) = (steps(design), index_at(design, progress))
  "Step {at + 1} of {all.size}: {all[at].instruction()}"
}

fn Step.instruction(self) -> Text {
  match self {
    :tab => "Glue the liner down behind the tab."
    :walls => "Fold the walls, and glue the seam inside."
    :product => "Put your product in."
    :flaps(end, flap) => match flap {
      :dust => "Fold in the {end.name} dust flaps."
      :glued_dust => "Fold in the {end.name} dust flaps, and add glue."
      :lid => "Close the {end.name}, and tuck it in."
      :inner_seal => "Fold in the {end.name} inner flap, and add glue."
      :outer_seal | :single_seal => "Press the {end.name} onto the glue."
      :lock_slot => "Fold in flap 1, which has the slot."
      :lock_side => "Fold flap 2 over it, on each side."
      :lock_tongue => "Push flap 3 in until it snaps into the slot."
    }
  }
}
