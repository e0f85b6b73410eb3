// Why a window was refused, what hides it, and why wording isn't as it was asked for, in words.
import ./carton/carton { Carton }
import ./carton/design { Design, Face, longest_small_print, smallest_type }
import ./carton/names
import ./carton/parts { End, Part }
import ./carton/windows { Refusal, margin }
import ./units { Unit }
import ./wording/lettering { Outcome, Reason }

pub fn explain(refusal: Refusal, design: Design, unit: Unit) -> Text {
  wall = the(design, :wall(design.window.wall))
  (obstacle, harm) = match refusal.obstacle {
    :crease(a, b) =>
      ("the crease between {the(design, a)} and {the(design, b)}", "the fold would buckle")
    :glue(part) => ("the glue area on {the(design, part)}", "the joint wouldn’t hold")
    :edge => ("the edge of {wall}", "its frame would be broken")
    :off_wall => return "It would lie outside {wall}, which is the wall that it’s for."
    // Both are curved, so they may be far apart even where their rectangles cross.
    :thumb_notch => return "It’s too near the thumb notch. "
      + "The rectangles round the two have to be {unit.show(margin)} apart."
  }

  trouble = if refusal.crosses { "cross" } else { "come within {unit.show(margin)} of" }
  "It would {trouble} {obstacle}, so {harm}."
}

pub fn warning(carton: Carton, unit: Unit) -> Text? {
  sentences = End.all.filter(end => carton.hidden_by(end) > 0).map(end => {
    "The {end.name} tuck will hide {unit.show_positive(carton.hidden_by(end))} of the window."
  })

  if sentences.is_empty() { none } else { sentences.join(" ") }
}

// This is none if a face is empty, or is printed as it was asked for.
pub fn about_wording(face: Face, outcome: Outcome, design: Design) -> Text? {
  (name, asked) = (face.title.lower_ascii(), design.wording(face).size)
  match outcome {
    :blank(reason) => "The {name} is left blank. {why_blank(reason)}"
    :printed(_, block) if block.size < asked => "The {name} is printed at {units.type_points(block.size)} points, since {units.type_points(asked)} won’t fit."
    :printed(_, _) | :empty => none
  }
}

fn why_blank(reason: Reason) -> Text {
  match reason {
    :open_end => "That end is open, so it can’t carry wording."
    :snap_lock => "A snap lock can’t carry wording."
    // Its number tells apart one that's invisible, or looks like another.
    :character(character) => "“{character}” (U+{Int(u32(character)).hex(4).upper_ascii()}) "
      + "is outside the Western European characters that can be printed."
    :too_tight => "Its wording doesn’t fit, even at {units.type_points(smallest_type)} points."
  }
}

// The notice for a face whose small print is too long.
pub fn about_refused_small_print(face: Face) -> Text {
  "The {face.title.lower_ascii()}’s new small print is too long and isn’t being used."
}

// What that small print's own field says.
pub fn why_too_long(typed: Str) -> Text {
  "Small print can have up to {longest_small_print} characters. "
    + "This has {typed.char_count().with_commas()}, so it won’t be used until it’s shorter."
}

fn the(design: Design, part: Part) -> Text {
  name = names.name(design, part).lower_ascii()
  if name.starts_with("flap") { name } else { "the {name}" }
}
