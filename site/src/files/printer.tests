// Follows a PDF's commands as a printer would. It shares no code with the writer.
import ../carton/geometry { Direction, Point, Rect }
import ./drawings { Words }

pub type Ink = line | ring | fill | words(Words)

// Points are in micrometers from the page's bottom left corner. `clips` are the closed lines that
// limit where the mark shows, in the order that they were set.
pub data Mark {
  ink: Ink,
  points: List<Point>,
  color: List<F64>,
  is_dashed: Bool,
  clips: List<List<Point>>,
  type_style: TypeStyle? = none,
}

// `font` is the font's own entry in the file, and `size` is in micrometers.
pub data TypeStyle { font: Text, size: Int, is_mirrored: Bool }

pub data Page { paper: Rect, marks: List<Mark> }

data Pen {
  matrix: List<F64> = [1.0, 0.0, 0.0, 1.0, 0.0, 0.0],
  stroke: List<F64> = [0.0, 0.0, 0.0],
  fill: List<F64> = [0.0, 0.0, 0.0],
  is_dashed: Bool = false,
  clips: List<List<Point>> = [],
}

pub fn print(file: Str) -> List<Page> {
  kids = numbers_in(between(file, "/Kids [", "]").replace(" 0 R", ""))
  expect file.contains("/Count {kids.size} ")
  kids.map(kid => {
    page = object(file, kid)
    size = numbers_in(between(page, "/MediaBox [0 0 ", "]"))
    contents = object(file, numbers_in(between(page, "/Contents ", "R"))[0])
    stream = between(contents, "stream\n", "\nendstream")
    expect contents.contains("/Length {stream.size} ")
    paper = Rect { left: 0, bottom: 0, right: microns(size[0]), top: microns(size[1]) }
    var marks = follow(stream)
    for edit mark in marks {
      if edit mark.type_style is some(style) {
        style.font = object(file, numbers_in(between(page, "{style.font} ", "R"))[0])
      }
    }

    Page { paper, marks }
  })
}

fn between(text: Str, start: Str, end: Str) -> Text {
  (text.cut_text(start).1 else panic("the file lacks a part")).cut_text(end).0
}

fn object(file: Str, number: F64) -> Text {
  between(file, "\n{number.to_fixed(0)} 0 obj\n", "endobj")
}

fn numbers_in(text: Str) -> List<F64> { text.split(' ').list().filter_map(it => it.to_float()) }

// A PDF measures in seventy-seconds of an inch.
fn microns(length: F64) -> Int {
  (length / 72.0 * 25_400.0).round().to_int() else panic("a length isn't finite")
}

fn follow(stream: Str) -> List<Mark> {
  var marks = List<Mark>(), pen = Pen {}, saved = List<Pen>()
  var numbers = List<F64>(), path = List<List<Point>>()
  for line in stream.lines() {
    if line.starts_with("BT ") {
      marks.push(pen.write(line))
      continue
    }

    for word in line.replace("[", "").replace("]", "").split(' ') {
      if word.to_float() is some(number) {
        numbers.push(number)
        continue
      }

      match word {
        "q" => saved.push(pen)
        "Q" => pen = saved.pop() else panic("a Q has no q")
        "cm" => pen.transform(numbers)
        "RG" => pen.stroke = copy numbers
        "rg" => pen.fill = copy numbers
        "d" => pen.is_dashed = numbers.size > 1
        "m" => path.push([pen.place(numbers[0], numbers[1])])
        "l" => path[path.size - 1].push(pen.place(numbers[0], numbers[1]))
        "S" => marks += path.map(it => pen.mark(:line, it))
        "s" => marks += path.map(it => pen.mark(:ring, it))
        "f" => marks += path.map(it => pen.mark(:fill, it))
        "W*" => pen.clips += path
        "" | "h" | "j" | "n" | "w" => {}
        else => panic("the printer doesn't know a command")
      }

      numbers.clear()
      if word is "S" | "s" | "f" | "n" { path.clear() }
    }
  }

  marks
}

fn Pen.moved(self, x: F64, y: F64, shift: F64) -> List<F64> {
  List.filled_by(2, axis => @matrix[axis] * x + @matrix[2 + axis] * y + @matrix[4 + axis] * shift)
}

fn Pen.transform(edit self, by: [F64]) {
  @matrix = @moved(by[0], by[1], 0.0) + @moved(by[2], by[3], 0.0) + @moved(by[4], by[5], 1.0)
}

fn Pen.place(self, x: F64, y: F64) -> Point {
  spot = @moved(x, y, 1.0)
  Point { x: microns(spot[0]), y: microns(spot[1]) }
}

fn Pen.mark(self, ink: Ink, points: [Point]) -> Mark {
  color = if ink is :line | :ring { @stroke } else { @fill }
  Mark { ink, points, color, is_dashed: @is_dashed, clips: @clips }
}

// The mark's one point is where the words start, and a name is centered on the pen's origin.
fn Pen.write(self, line: Str) -> Mark {
  start = numbers_in(between(line, "Tf", "Td"))
  (origin, above) = (@place(0.0, 0.0), @place(0.0, 1.0))
  upright = Direction.all.max_by(it => it.x * (above.x - origin.x) + it.y * (above.y - origin.y))
    else panic("there are no directions")
  words = Words { text: unescaped(between(line, "(", ") Tj")), baseline: origin, upright }
  size = numbers_in(between(line, "BT", "Tf"))[0] * @matrix[0].hypot(@matrix[1])
  is_mirrored = @matrix[0] * @matrix[3] < @matrix[1] * @matrix[2]
  type_style = TypeStyle { font: between(line, "BT ", " "), size: microns(size), is_mirrored }
  Mark { ..@mark(:words(words), [@place(start[0], start[1])]), type_style }
}

// Reads a string's octal codes. Of those where Windows-1252 differs from Unicode, it knows two.
fn unescaped(string: Str) -> Text {
  pieces = string.split('\\').list()
  var text = Text(pieces[0])
  for piece in pieces[1..] {
    text.push_char(match piece[..3].parse_digits(8) else panic("that isn't an octal code") {
      0x80 => '€'
      0x96 => '–'
      code => Char(u8(code))
    })

    text.add(piece[3..])
  }

  text
}
