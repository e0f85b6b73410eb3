// Breaks text into lines.
import ../carton/geometry { Microns }
import ./helvetica { Font }

// A word is never broken, so one that's too wide gives a line that's too wide.
pub fn lines(text: Str, font: Font, width: Microns) -> List<Text> {
  var found = List<Text>(), rest = text.trim_end()
  while not rest.is_empty() {
    end = line_end(rest, font, width)
    found.push(rest[..end].trim())
    rest = rest[min(end + 1, rest.size)..]
  }

  found
}

// The first line ends where it was broken, or else at the last space that fits.
fn line_end(text: Str, font: Font, width: Microns) -> Int {
  typed = text.cut('\n').0
  indent = typed.size - typed.trim_start().size
  reach = indent + font.bytes_within(typed[indent..], width)
  if reach >= typed.trim_end().size { return typed.size }
  typed.bytes[..reach + 1].find_last(' ') else typed.size
}
