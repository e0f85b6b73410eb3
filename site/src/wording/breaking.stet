// Breaks text into lines.
import ../carton/geometry { Microns }
import ./helvetica { Font }

part proofs/breaking

pub spec fn words(text: [u8]) -> List<List<u8>> { text.word_list() }

pub fn has_words(text: Str) -> Bool {
  claim result == (words(text).size > 0)

  not text.trim().is_empty()
}

// A word is never broken, so one that's too wide gives a line that's too wide.
pub fn lines(text: Str, font: Font, width: Microns) -> List<Text> {
  claim result.flat_map(line => words(line)) == words(text)

  var found = List<Text>(), rest = text.trim_end()
  proof gaps_are_no_words(text, 0, rest.size)
  while not rest.is_empty() {
    invariant found.flat_map(line => words(line)) + words(rest) == words(text)

    end = line_end(rest, font, width)
    proof breaking_keeps_words(rest, end)
    proof trimming_keeps_words(rest.bytes[..end])
    found.push(rest[..end].trim())
    rest = rest[min(end + 1, rest.size)..]
  }

  found
}

// The first line ends where it was broken, or else at the last space that fits.
fn line_end(text: Str, font: Font, width: Microns) -> Int {
  claim 0 <= result <= text.size and (result == text.size or text[result] is ' ' | '\n')

  typed = text.cut('\n').0
  indent = typed.size - typed.trim_start().size
  reach = indent + font.bytes_within(typed[indent..], width)
  if reach >= typed.trim_end().size { return typed.size }
  typed.bytes[..reach + 1].find_last(' ') else typed.size
}
