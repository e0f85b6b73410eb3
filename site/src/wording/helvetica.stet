// Helvetica's characters and their widths. Every PDF reader has this type, for Windows-1252.
import ../carton/geometry { Microns }

// A size of type. A point is a seventy-second of an inch.
pub type HalfPoints = Int

pub type Weight = regular | bold

pub data Font { weight: Weight, size: HalfPoints }

// This only shows where a word is broken, so here it never does.
pub const soft_hyphen = 0xad

// The characters from 0x80 to 0x9f, which is where Windows-1252 differs from Unicode. A space
// stands for a code that has none.
const extra_characters = "€ ‚ƒ„…†‡ˆ‰Š‹Œ Ž  ‘’“”•–—˜™š›œ žŸ".char_list()

// Adobe's widths for the codes from 0x20 up, in thousandths of the size.
const regular_widths: [Int; 224] = [
  278, 278, 355, 556, 556, 889, 667, 191, 333, 333, 389, 584, 278, 333, 278, 278,
  556, 556, 556, 556, 556, 556, 556, 556, 556, 556, 278, 278, 584, 584, 584, 556,
  1015, 667, 667, 722, 722, 667, 611, 778, 722, 278, 500, 667, 556, 833, 722, 778,
  667, 778, 722, 667, 611, 722, 667, 944, 667, 667, 611, 278, 278, 278, 469, 556,
  333, 556, 556, 500, 556, 556, 278, 556, 556, 222, 222, 500, 222, 833, 556, 556,
  556, 556, 333, 500, 278, 556, 500, 722, 500, 500, 500, 334, 260, 334, 584, 0,
  556, 0, 222, 556, 333, 1000, 556, 556, 333, 1000, 667, 333, 1000, 0, 611, 0,
  0, 222, 222, 333, 333, 350, 556, 1000, 333, 1000, 500, 333, 944, 0, 500, 667,
  278, 333, 556, 556, 556, 556, 260, 556, 333, 737, 370, 556, 584, 0, 737, 333,
  400, 584, 333, 333, 333, 556, 537, 278, 333, 333, 365, 556, 834, 834, 834, 611,
  667, 667, 667, 667, 667, 667, 1000, 722, 667, 667, 667, 667, 278, 278, 278, 278,
  722, 722, 778, 778, 778, 778, 778, 584, 778, 722, 722, 722, 722, 667, 667, 611,
  556, 556, 556, 556, 556, 556, 889, 500, 556, 556, 556, 556, 278, 278, 278, 278,
  556, 556, 556, 556, 556, 556, 556, 584, 611, 556, 556, 556, 556, 500, 556, 500,
]

const bold_widths: [Int; 224] = [
  278, 333, 474, 556, 556, 889, 722, 238, 333, 333, 389, 584, 278, 333, 278, 278,
  556, 556, 556, 556, 556, 556, 556, 556, 556, 556, 333, 333, 584, 584, 584, 611,
  975, 722, 722, 722, 722, 667, 611, 778, 722, 278, 556, 722, 611, 833, 722, 778,
  667, 778, 722, 667, 611, 722, 667, 944, 667, 667, 611, 333, 278, 333, 584, 556,
  333, 556, 611, 556, 611, 556, 333, 611, 611, 278, 278, 556, 278, 889, 611, 611,
  611, 611, 389, 556, 333, 611, 556, 778, 556, 556, 500, 389, 280, 389, 584, 0,
  556, 0, 278, 556, 500, 1000, 556, 556, 333, 1000, 667, 333, 1000, 0, 611, 0,
  0, 278, 278, 500, 500, 350, 556, 1000, 333, 1000, 556, 333, 944, 0, 500, 667,
  278, 333, 556, 556, 556, 556, 280, 556, 333, 737, 370, 556, 584, 0, 737, 333,
  400, 584, 333, 333, 333, 611, 556, 278, 333, 333, 365, 556, 834, 834, 834, 611,
  722, 722, 722, 722, 722, 722, 1000, 722, 667, 667, 667, 667, 278, 278, 278, 278,
  722, 722, 778, 778, 778, 778, 778, 584, 778, 722, 722, 722, 722, 667, 667, 611,
  556, 556, 556, 556, 556, 556, 889, 556, 556, 556, 556, 556, 278, 278, 278, 278,
  611, 611, 611, 611, 611, 611, 611, 584, 611, 611, 611, 611, 611, 556, 611, 556,
]

// A character's code in Windows-1252. It's none for one that can't be printed.
pub fn code(character: Char) -> u8? {
  number = u32(character)
  if number is 0x20..=0x7e | 0xa0..=0xff { return u8(number) }
  u8(0x80 + (try extra_characters.find(character)))
}

// Rounding up means that text is never taken to fit a room that it's too wide for.
pub fn Font.width(self, text: Str) -> Microns {
  var thousandths = 0
  for character in text.chars { thousandths += @advance(character) }
  @scaled(thousandths)
}

// How many bytes from the start of some text fit in a width.
pub fn Font.bytes_within(self, text: Str, width: Microns) -> Int {
  var thousandths = 0, bytes = 0
  for character in text.chars {
    thousandths += @advance(character)
    if @scaled(thousandths) > width { break }
    bytes += character.utf8_size()
  }

  bytes
}

fn Font.advance(self, character: Char) -> Int {
  at = (code(character) else panic("Helvetica has no such character")) - 0x20
  if @weight == :bold { bold_widths[at] } else { regular_widths[at] }
}

// The length of so many thousandths of the size.
pub fn Font.scaled(self, thousandths: Int) -> Microns { (thousandths * @size * 127).ceil_div(720) }

pub fn Font.size_in_mm(self) -> F64 { F64(@size) * 25.4 / 144.0 }
