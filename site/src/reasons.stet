// Why a window was refused, in words.
import ./carton/design { Design }
import ./carton/names
import ./carton/parts { Part }
import ./carton/windows { Refusal, margin }
import ./units { Unit }

pub fn explain(refusal: Refusal, design: Design, unit: Unit) -> Text {
  (obstacle, harm) = match refusal.obstacle {
    :crease(a, b) =>
      ("the crease between {the(design, a)} and {the(design, b)}", "the fold would buckle")
    :glue(part) => ("the glue area on {the(design, part)}", "the joint wouldn’t hold")
    :edge => ("the edge of {the(design, :wall(design.window.wall))}", "its frame would be broken")
    :thumb_notch => ("the thumb notch", "the board between them would tear")
  }

  trouble = if refusal.crosses { "cross" } else { "come within {unit.show(margin)} of" }
  "It would {trouble} {obstacle}, so {harm}."
}

fn the(design: Design, part: Part) -> Text {
  name = names.name(design, part).lower_ascii()
  if name.starts_with("flap") { name } else { "the {name}" }
}
