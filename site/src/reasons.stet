// Why a window was refused, or what hides it, in words.
import ./carton/carton { Carton }
import ./carton/design { Design }
import ./carton/names
import ./carton/parts { End, Part }
import ./carton/windows { Refusal, margin }
import ./units { Unit }

pub fn explain(refusal: Refusal, design: Design, unit: Unit) -> Text {
  wall = the(design, :wall(design.window.wall))
  (obstacle, harm) = match refusal.obstacle {
    :crease(a, b) =>
      ("the crease between {the(design, a)} and {the(design, b)}", "the fold would buckle")
    :glue(part) => ("the glue area on {the(design, part)}", "the joint wouldn’t hold")
    :edge => ("the edge of {wall}", "its frame would be broken")
    :off_wall => return "It would lie outside {wall}, which is the wall that it’s for."
    // Both are curved, so they may be far apart even where their rectangles cross.
    :thumb_notch => return "It’s too near the thumb notch. "
      + "The rectangles round the two have to be {unit.show(margin)} apart."
  }

  trouble = if refusal.crosses { "cross" } else { "come within {unit.show(margin)} of" }
  "It would {trouble} {obstacle}, so {harm}."
}

pub fn warning(carton: Carton, unit: Unit) -> Text? {
  sentences = End.all.filter(end => carton.hidden_by(end) > 0).map(end => {
    "The {end.name} tuck will hide {unit.show_positive(carton.hidden_by(end))} of the window."
  })

  if sentences.is_empty() { none } else { sentences.join(" ") }
}

fn the(design: Design, part: Part) -> Text {
  name = names.name(design, part).lower_ascii()
  if name.starts_with("flap") { name } else { "the {name}" }
}
