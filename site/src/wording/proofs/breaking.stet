// Breaking text at a gap, or trimming the gaps from its ends, leaves its words as they were.
part of breaking

spec fn is_gap(byte: u8) -> Bool { byte is ' ' | '\t' | '\n' | '\r' | 12 }

proof fn breaking_keeps_words(text: [u8], at: Int) {
  require 0 <= at <= text.size and (at == text.size or is_gap(text[at]))
  decreases text.size
  claim words(text) == words(text[..at]) + words(text[min(at + 1, text.size)..])

  if at == text.size { return }
  if is_gap(text[0]) {
    if at > 0 { breaking_keeps_words(text[1..], at - 1) }
  } else {
    end = text.word_end(1)
    breaking_keeps_words(text[end..], at - end)
  }
}

proof fn trimming_keeps_words(text: [u8]) {
  claim words(text.trim()) == words(text)

  start = spaces_from(text, 0)
  gaps_are_no_words(text, start, spaces_back(text, start, text.size))
}

proof fn gaps_are_no_words(text: [u8], start: Int, end: Int) {
  require 0 <= start <= end <= text.size
  require every i in 0..text.size { start <= i < end or is_gap(text[i]) }
  decreases text.size
  claim words(text[start..end]) == words(text)

  if start > 0 {
    gaps_are_no_words(text[1..], start - 1, end - 1)
  } else if end < text.size {
    breaking_keeps_words(text, text.size - 1)
    gaps_are_no_words(text[..text.size - 1], start, end)
  }
}
