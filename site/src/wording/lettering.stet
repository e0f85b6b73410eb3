// What becomes of each face's wording. The screen and the files all print these same lines.
import ../carton/carton { Carton }
import ../carton/design { Face, Wording }
import ../carton/markings
import ../carton/parts { Part, all_parts }
import ./accents
import ./breaking { has_words, words }
import ./helvetica
import ./rooms
import ./setting { Block, Line }

pub type Reason = open_end | snap_lock | character(Char) | too_tight
pub type Outcome = empty | printed(Part, Block) | blank(Reason)

// The outcomes are in the order of `Face.all`.
pub type Lettering { outcomes: List<Outcome> }

pub fn Lettering.new(carton: Carton) -> Lettering {
  claim every face: Face { result.of(face) == outcome(carton, face) }

  Lettering { outcomes: Face.all.map(face => outcome(carton, face)) }
}

pub fn Lettering.of(self, face: Face) -> Outcome { @outcomes[Int(face)] }

pub fn Lettering.lines(self) -> List<Line> { all_parts.flat_map(part => @lines_on(part)) }

// This leaves out the empty lines, which only space the others.
pub fn Lettering.lines_on(self, part: Part) -> List<Line> {
  for found in @outcomes {
    if found is :printed(panel, block) and panel == part {
      return block.lines.filter(line => line.area.has_area())
    }
  }

  []
}

pub fn outcome(carton: Carton, face: Face) -> Outcome {
  spec asked = accents.joined(carton.design.wording(face))

  // A face that has words prints all of them, or none and has a reason.
  claim (result is :empty) != (has_words(asked.heading) or has_words(asked.small_print))
  claim if result is :printed(_, block) { setting.is_whole(block, asked) }
  claim if result is :blank(reason) { is_first_reason(reason, carton, face) }
  claim if result is :printed(panel, block) {
    rooms.part_for(carton.design, face) == panel
      and rooms.on_part(carton, panel).has(block.room)
      and every line in block.lines {
        setting.is_in_place(line, block.room, markings.upright(panel))
      }
  }

  (design, wording) = (carton.design, accents.joined(carton.design.wording(face)))
  if not has_words(wording.heading) and not has_words(wording.small_print) { return :empty }
  if face == :bottom and design.bottom == :snap_lock { return :blank(:snap_lock) }
  part = rooms.part_for(design, face) else return :blank(:open_end)
  if first_unprintable(wording) is some(character) { return :blank(:character(character)) }
  block = setting.largest(wording, rooms.on_part(carton, part), markings.upright(part))
    else return :blank(:too_tight)
  :printed(part, block)
}

spec fn is_first_reason(reason: Reason, carton: Carton, face: Face) -> Bool {
  (design, asked) = (carton.design, accents.joined(carton.design.wording(face)))
  if face == :top and design.top == :open { return reason == :open_end }
  if face == :bottom and design.bottom == :open { return reason == :open_end }
  if face == :bottom and design.bottom == :snap_lock { return reason == :snap_lock }
  if first_unprintable(asked) is some(character) { return reason == :character(character) }
  part = rooms.part_for(design, face) else return false
  reason == :too_tight
    and every room in rooms.on_part(carton, part) { not setting.fits(asked, 12, room) }
}

fn first_unprintable(wording: Wording) -> Char? {
  characters = wording.heading.char_list() + wording.small_print.char_list()
  characters.first_where(it => it != '\n' and helvetica.code(it) is none)
}
