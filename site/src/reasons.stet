// Why a window was refused, in words.
import ./carton/design { Design }
import ./carton/names
import ./carton/parts { Part }
import ./carton/windows { Refusal, margin }
import ./units { Unit }

pub fn explain(refusal: Refusal, design: Design, unit: Unit) -> Text {
  wall = the(design, :wall(design.window.wall))
  (obstacle, harm) = match refusal.obstacle {
    :crease(a, b) =>
      ("the crease between {the(design, a)} and {the(design, b)}", "the fold would buckle")
    :glue(part) => ("the glue area on {the(design, part)}", "the joint wouldn’t hold")
    :edge => ("the edge of {wall}", "its frame would be broken")
    :off_wall => return "It would lie outside {wall}, which is the wall that it’s for."
    :thumb_notch => ("the thumb notch", "the board between them would tear")
  }

  trouble = if refusal.crosses { "cross" } else { "come within {unit.show(margin)} of" }
  "It would {trouble} {obstacle}, so {harm}."
}

fn the(design: Design, part: Part) -> Text {
  name = names.name(design, part).lower_ascii()
  if name.starts_with("flap") { name } else { "the {name}" }
}
