const name_and_weight = Wording { heading: "Lavender Soap", small_print: "Net wt 4 oz (113 g)" }

fn room(width: Microns, height: Microns) -> Rect {
  Rect { left: 0, bottom: 0, right: width, top: height }
}

fn set_in(width: Microns, height: Microns, upright: Direction) -> List<Line> {
  (largest(name_and_weight, [room(width, height)], upright) else panic("it doesn't fit")).lines
}

test "the heading comes first, bold and twice the size, and the block is centered" {
  lines = set_in(60_000, 20_000, :up)
  expect lines.map(it => it.font)
    == [Font { weight: :bold, size: 32 }, Font { weight: :regular, size: 16 }]

  // Lines of 16 and 8 points are 6.773 and 3.387 mm high.
  expect lines.map(it => (it.area.top, it.area.bottom)) == [(15_080, 8306), (8306, 4920)]
  expect lines.all(it => (it.area.center().x - 30_000).abs() <= 1)
}

test "an upside down block is the same one, turned about the middle of its room" {
  turned = set_in(60_000, 20_000, :up)
    .map(it => { Point { x: 60_000 - it.start().x, y: 20_000 - it.start().y } })

  expect set_in(60_000, 20_000, :down).map(it => it.start()) == turned
}

test "a block that's exactly as high as its room fits, and the size stops at 6 points" {
  sizes = [10_160, 10_159, 7620, 7619].map(high => {
    largest(name_and_weight, [room(60_000, high)], :up)?.size
  })

  expect sizes == [16, 15, 12, none]
}

test "the room that allows the largest size is taken, and the first of two that tie" {
  (low, enough, ample) = (room(60_000, 9000), room(60_000, 11_000), room(90_000, 90_000))
  expect largest(name_and_weight, [room(-4000, 90_000), low, enough, ample], :up)?.room == enough
}

// A slow model, from README.md's rules for wording. It adds one word at a time, and is none if one
// won't fit.
fn model_lines(text: Str, font: Font, width: Microns) -> List<Text>? {
  var lines = List<Text>()
  for paragraph in text.trim_end().lines() {
    var line = ""
    for word in paragraph.words() {
      if font.width(word) > width { return none }
      if line.is_empty() {
        line = word
      } else if font.width("{line} {word}") <= width {
        line.add(" {word}")
      } else {
        lines.push(replace(edit line, word))
      }
    }

    lines.push(line)
  }

  lines
}

fn model(wording: Wording, space: Rect) -> (Rect, Int, List<Text>)? {
  for size in reverse 12..=wording.size {
    (bold, regular) = (Font { weight: :bold, size: 2 * size }, Font { weight: :regular, size })
    heading = model_lines(wording.heading, bold, space.width()) else continue
    rest = model_lines(wording.small_print, regular, space.width()) else continue
    half_points = size * (2 * heading.size + rest.size)
    if half_points * 12 * 25_400 <= space.height() * 10 * 144 {
      return (space, size, heading + rest)
    }
  }

  none
}

const pieces = ["oil, ", "a ", "Crème ", "hydroxide ", "4\u{a0}€ ", "WWW ", "of ", "hand.\n", "\n"]

fn text_of(picks: [u8], most: Int) -> Text {
  picks[..min(picks.size, most)].map(pick => Text(pieces[pick % pieces.size])).join("")
}

test "the room, the size and the lines are those of a slow model" (
  heading: List<u8>,
  small_print: List<u8>,
  size: design.TypeSize,
  sides: [(u8, u8); 4],
) {
  wording = Wording { heading: text_of(heading, 3), small_print: text_of(small_print, 60), size }
  rooms = sides.map(((width, high)) => room(400 * Int(width), 400 * Int(high)))
  best = rooms.filter_map(it => model(wording, it)).sorted_by(it => -it.1).first()
  expect largest(wording, rooms, :up).map(it => (it.room, it.size, it.lines.map(line => line.text)))
    == best
}
