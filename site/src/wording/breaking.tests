const small = Font { weight: :regular, size: 16 }

test "lines break where they were broken, and otherwise at the last space that fits" {
  width = small.width("shea butter")
  expect lines("shea butter and\noil", small, width) == ["shea butter", "and", "oil"]
  expect lines("shea butter and\noil", small, width - 1) == ["shea", "butter and", "oil"]
}

test "no line breaks at a hyphen or a no-break space" {
  text = each("cold-pressed", "113\u{a0}g", "cold\u{ad}pressed")
  expect lines(text, small, small.width(text) - 1) == [text]
}

test "spaces are kept between words, and take no room at the ends of a line" {
  expect lines("  a  b   c  \n d ", small, small.width("a  b")) == ["a  b", "c", "d"]
}

test "an empty line is kept, unless nothing follows it" {
  expect lines("\na\n \nb\n\n", small, 50_000) == ["", "a", "", "b"]
  expect lines(each("", " \n "), small, 50_000).is_empty()
}
