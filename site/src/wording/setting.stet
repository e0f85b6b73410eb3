// Sets a face's wording as lines of type, at the largest size that one of its rooms allows.
import ../carton/design { Wording, smallest_type }
import ../carton/geometry { Direction, Microns, Point, Rect }
import ./breaking { words }
import ./helvetica { Font, HalfPoints }

// `area` is as wide as the text, and 1.2 times its size high. A face is never on its side on the
// sheet, so `upright` is up or down.
pub data Line { text: Text, font: Font, area: Rect, upright: Direction }

pub data Block { room: Rect, size: HalfPoints, lines: List<Line> }

// A line that has no place yet.
data Row { text: Text, font: Font, width: Microns }

// Of two rooms that allow the same size, this takes the first.
pub fn largest(wording: Wording, rooms: [Rect], upright: Direction) -> Block? {
  claim if result is some(block) {
    is_whole(block, wording)
      and rooms.has(block.room)
      and every line in block.lines { is_in_place(line, block.room, upright) }
  }

  // No room allows a larger size, and it's none only if no room allows any.
  claim every size in smallest_type..=wording.size {
    if size > (result?.size else 0) {
      every room in rooms { not fits(wording, size, room) }
    }
  }

  for size in reverse smallest_type..=wording.size {
    for room in rooms {
      rows = rows_of(wording, size, room.width())
      if fit(rows, room) {
        return Block { room, size, lines: centered(rows, room, upright) }
      }
    }
  }

  none
}

// It has all of the words, unbroken and in order, at 6 points or more and no larger than was asked.
pub spec fn is_whole(block: Block, wording: Wording) -> Bool {
  block.lines.flat_map(line => words(line.text))
      == words(wording.heading) + words(wording.small_print)
    and 12 <= block.size <= wording.size
    and every line in block.lines { is_for_size(line.font, block.size) }
}

spec fn is_for_size(font: Font, size: HalfPoints) -> Bool {
  font.size == if font.weight == :bold { 2 * size } else { size }
}

// A line is inside its room, and as far from each side of it, to a micrometer.
pub spec fn is_in_place(line: Line, room: Rect, upright: Direction) -> Bool {
  (to_left, to_right) = (line.area.left - room.left, room.right - line.area.right)
  line.area.width() >= 0
    and line.area.height() >= 0
    and room.contains(line.area)
    and (to_left - to_right).abs() <= 1
    and line.upright == upright
}

pub spec fn fits(wording: Wording, size: HalfPoints, room: Rect) -> Bool {
  opaque

  fit(rows_of(wording, size, room.width()), room)
}

fn rows_of(wording: Wording, size: HalfPoints, width: Microns) -> List<Row> {
  claim result.flat_map(row => words(row.text))
    == words(wording.heading) + words(wording.small_print)

  broken(wording.heading, Font { weight: :bold, size: 2 * size }, width)
    + broken(wording.small_print, Font { weight: :regular, size }, width)
}

fn broken(text: Str, font: Font, width: Microns) -> List<Row> {
  claim result.flat_map(row => words(row.text)) == words(text)

  lines = breaking.lines(text, font, width)
  rows = lines.map(line => Row { text: line, font, width: font.width(line) })
  proof flat_map_same(rows, row => words(row.text), lines, line => words(line))
  rows
}

fn fit(rows: [Row], room: Rect) -> Bool {
  height(rows.sum(row => row.font.size)) <= room.height()
    and rows.all(row => row.width <= room.width())
}

// The height of lines whose sizes add up to this, rounded up.
fn height(sizes: HalfPoints) -> Microns { (sizes * 635).ceil_div(3) }

fn centered(rows: [Row], room: Rect, upright: Direction) -> List<Line> {
  proved require fit(rows, room) and every row in rows { row.font.size > 0 and row.width >= 0 }
  claim every line in result { is_in_place(line, room, upright) }
  claim result.size == rows.size
  claim every i in 0..rows.size {
    result[i].text == rows[i].text and result[i].font == rows[i].font
  }

  claim result.flat_map(line => words(line.text)) == rows.flat_map(row => words(row.text))

  top = room.top - (room.height() - height(rows.sum(row => row.font.size))) / 2
  var lines = List<Line>(), above: HalfPoints = 0
  for row in rows {
    left = room.left + (room.width() - row.width) / 2
    area = Rect {
      left,
      bottom: top - height(above + row.font.size),
      right: left + row.width,
      top: top - height(above),
    }

    placed = if upright == :down { upside_down(area, room) } else { area }
    lines.push(Line { text: row.text, font: row.font, area: placed, upright })
    above += row.font.size
  }

  lines
}

fn upside_down(area: Rect, room: Rect) -> Rect {
  (x, y) = (room.left + room.right, room.bottom + room.top)
  Rect { left: x - area.right, bottom: y - area.top, right: x - area.left, top: y - area.bottom }
}

// Where the text starts, on its baseline. At this height, every accent and tail is inside the area.
pub fn Line.start(self) -> Point {
  descent = @font.scaled(235)
  if @upright == :down {
    Point { x: @area.right, y: @area.top - descent }
  } else {
    Point { x: @area.left, y: @area.bottom + descent }
  }
}
