// Pasted text may have an accent as a character of its own, after its letter.
import ../carton/design { Wording }

// The letters that can be printed with each accent, without it and with it. Unicode's own tables
// would add 14 KB to the page, so only the tests use those.
table letters_for(accent: Char) -> (Str, Str) {
  '\u{300}' or '\u{340}' => ("AEIOUaeiou", "ÀÈÌÒÙàèìòù")
  '\u{301}' or '\u{341}' => ("AEIOUYaeiouy", "ÁÉÍÓÚÝáéíóúý")
  '\u{302}'              => ("AEIOUaeiou", "ÂÊÎÔÛâêîôû")
  '\u{303}'              => ("ANOano", "ÃÑÕãñõ")
  '\u{308}'              => ("AEIOUYaeiouy", "ÄËÏÖÜŸäëïöüÿ")
  '\u{30a}'              => ("Aa", "Åå")
  '\u{30c}'              => ("SZsz", "ŠŽšž")
  '\u{327}'              => ("Cc", "Çç")
  else                   => ("", "")
}

// Joins each accent to its letter, if that makes one that can be printed.
pub fn joined(wording: Wording) -> Wording {
  claim result.size == wording.size
  claim if not has_loose_accent(wording.heading) { result.heading == wording.heading }
  claim if not has_loose_accent(wording.small_print) { result.small_print == wording.small_print }

  Wording { ..wording, heading: join(wording.heading), small_print: join(wording.small_print) }
}

spec fn has_loose_accent(text: Str) -> Bool {
  any character in text.char_list() { 0x300 <= u32(character) <= 0x36f }
}

fn join(text: Str) -> Text {
  if not text.char_list().any(is_accent) { return text }
  var characters = List<Char>()
  for character in text.chars {
    if characters.last() is some(letter) and accented(letter, character) is some(whole) {
      characters[characters.size - 1] = whole
    } else {
      characters.push(character)
    }
  }

  Text.from_chars(characters)
}

fn is_accent(character: Char) -> Bool { u32(character) is 0x300..=0x36f }

fn accented(letter: Char, accent: Char) -> Char? {
  (bare, whole) = letters_for(accent)
  whole.char_list()[try bare.char_list().find(letter)]
}
