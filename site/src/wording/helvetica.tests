import ../carton/geometry { to_mm }

fn width_in_mm(text: Str, weight: Weight, points: Int) -> Text {
  to_mm(Font { weight, size: 2 * points }.width(text)).to_fixed(1)
}

test "text has Helvetica's true widths" {
  expect width_in_mm("Lavender Soap", :bold, 16) == "40.5"
  expect width_in_mm("Lavender Soap", :bold, 22) == "55.6"
  expect width_in_mm("Net wt 4 oz (113 g)", :regular, 8) == "23.8"
  expect width_in_mm("Crème & miel (50%) <new> – 4 €", :regular, 8) == "41.7"
}

test "an em dash is as wide as its size, and a soft hyphen has no width" {
  expect Font { weight: each(Weight.regular, Weight.bold), size: 144 }.width("—\u{ad}") == 25_400
}

test "just the 218 characters of Windows-1252 have codes, and no two share one" {
  var codes = List<u8>()
  for number in 0..0x20000 {
    codes.push(code(Char.of(u32(number)) else continue) else continue)
  }

  expect codes.size == 218 and Set.of(codes).size == 218
  expect codes.all(it => it >= 0x20 and it is not 0x7f | 0x81 | 0x8d | 0x8f | 0x90 | 0x9d)
  expect "A€Œ’–™Ÿéā🧼\n".char_list().filter_map(code)
    == [0x41, 0x80, 0x8c, 0x92, 0x96, 0x99, 0x9f, 0xe9]
}

test "text that's exactly as wide as its room fits" {
  font = Font { weight: :regular, size: 16 }
  expect font.bytes_within("Crème fraîche", font.width("Crème")) == 6
  expect font.bytes_within("Crème fraîche", font.width("Crème") - 1) == 5
}
