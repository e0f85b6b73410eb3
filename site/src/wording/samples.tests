// Wording that several files' tests share.
import ../carton/design { Design, Face, Wording }
import ../carton/make_it_fit { fitted }
import ../examples

pub const weight = "Net wt 4 oz (113 g)"
pub const french = "Crème & miel (50%) <new> – 4 €"

pub const list = "Olive oil, coconut oil, water, shea butter, sodium hydroxide, castor oil, "
  + "lavender essential oil.\nMade by hand."

pub const ingredients = Wording { heading: "Ingredients", small_print: list }

pub fn soap_with(face: Face, wording: Wording) -> Design {
  var design = examples.soap
  design.set_wording(face, wording)
  design
}

// Generated text can seldom be printed, and a generated window is seldom cut. So this gives a
// design both, and keeps its sizes of type.
pub fn worded(any_design: Design) -> Design {
  var design = Design { ..any_design, window: fitted(any_design) else any_design.window }
  for i, face in Face.all {
    small_print = [weight, french, list, ""][(i + design.width) % 4]
    design.set_wording(face, Wording { ..design.wording(face), heading: face.title, small_print })
  }

  design
}
