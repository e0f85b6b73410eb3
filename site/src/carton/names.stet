// What the panels are called, on the pattern and in messages.
import ./design { Design, Wall }
import ./parts { End, Part, flap_at }

pub fn name(design: Design, part: Part) -> Text {
  match part {
    :wall(wall) => wall.title
    :seam => "Seam"
    :flap(end, wall) => flap_name(design, end, wall)
    :tuck(end) => "{end.title} tuck"
    :tab_liner => "Tab liner"
  }
}

fn flap_name(design: Design, end: End, wall: Wall) -> Text {
  match flap_at(design, end, wall) else panic("this design has no such flap") {
    :dust | :glued_dust => "Dust flap"
    :lid | :outer_seal | :single_seal => end.title
    :inner_seal => "Inner flap"
    :lock_slot => "Flap 1"
    :lock_side => "Flap 2"
    :lock_tongue => "Flap 3"
  }
}
