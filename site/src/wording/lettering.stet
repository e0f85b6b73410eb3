// What becomes of each face's wording. The screen and the files all print these same lines.
import ../carton/carton { Carton }
import ../carton/design { Face, Wording }
import ../carton/markings
import ../carton/parts { Part, all_parts }
import ./helvetica
import ./rooms
import ./setting { Block, Line }

pub type Reason = open_end | snap_lock | character(Char) | too_tight
pub type Outcome = empty | printed(Part, Block) | blank(Reason)

// The outcomes are in the order of `Face.all`.
pub type Lettering { outcomes: List<Outcome> }

pub fn Lettering.new(carton: Carton) -> Lettering {
  Lettering { outcomes: Face.all.map(face => outcome(carton, face)) }
}

pub fn Lettering.of(self, face: Face) -> Outcome { @outcomes[Int(face)] }

pub fn Lettering.lines(self) -> List<Line> { all_parts.flat_map(part => @lines_on(part)) }

// This leaves out the empty lines, which only space the others.
pub fn Lettering.lines_on(self, part: Part) -> List<Line> {
  for found in @outcomes {
    if found is :printed(panel, block) and panel == part {
      return block.lines.filter(line => line.area.has_area())
    }
  }

  []
}

pub fn outcome(carton: Carton, face: Face) -> Outcome {
  claim if result is :printed(panel, block) {
    rooms.part_for(carton.design, face) == panel
      and rooms.on_part(carton, panel).has(block.room)
      and every line in block.lines {
        setting.is_in_place(line, block.room, markings.upright(panel))
      }
  }

  (design, wording) = (carton.design, carton.design.wording(face))
  if wording.heading.trim().is_empty() and wording.small_print.trim().is_empty() { return :empty }
  if face == :bottom and design.bottom == :snap_lock { return :blank(:snap_lock) }
  part = rooms.part_for(design, face) else return :blank(:open_end)
  if first_unprintable(wording) is some(character) { return :blank(:character(character)) }
  block = setting.largest(wording, rooms.on_part(carton, part), markings.upright(part))
    else return :blank(:too_tight)
  :printed(part, block)
}

fn first_unprintable(wording: Wording) -> Char? {
  characters = wording.heading.char_list() + wording.small_print.char_list()
  characters.first_where(it => it != '\n' and helvetica.code(it) is none)
}
