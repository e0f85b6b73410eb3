// Just enough of the PDF format for lines, flat colors and Helvetica.
import ../carton/geometry { Direction, Microns, Point, to_mm }
import ../wording/helvetica { Font }

const points_per_mm = 72.0 / 25.4

// Each page is a list of drawing commands, in millimeters from its bottom left corner.
pub fn document(
  width: Microns,
  height: Microns,
  pages: [List<Text>],
  has_wording: Bool = false,
) -> Text {
  size = [width, height].map(length => (to_mm(length) * points_per_mm).to_fixed(3)).join(" ")
  scale = points_per_mm.to_fixed(7)
  kids = List.filled_by(pages.size, i => "{4 + 2 * i} 0 R").join(" ")
  var objects: List<Text> = [
    "<< /Type /Catalog /Pages 2 0 R /ViewerPreferences << /PrintScaling /None >> >>",
    "<< /Type /Pages /Kids [{kids}] /Count {pages.size} >>",
    "<< /Type /Font /Subtype /Type1 /BaseFont /Helvetica >>",
  ]

  // The wording's two fonts come after the pages.
  after = 4 + 2 * pages.size
  fonts = if has_wording {
    "/F 3 0 R /regular {after} 0 R /bold {after + 1} 0 R"
  } else {
    "/F 3 0 R"
  }

  for commands in pages {
    content = "{scale} 0 0 {scale} 0 0 cm\n{commands.join("\n")}"
    links = "/Parent 2 0 R /Resources << /Font << {fonts} >> >> /Contents {objects.size + 2} 0 R"
    objects.push("<< /Type /Page /MediaBox [0 0 {size}] {links} >>")
    objects.push("<< /Length {content.size} >>\nstream\n{content}\nendstream")
  }

  if has_wording {
    for name in ["Helvetica", "Helvetica-Bold"] {
      objects.push("<< /Type /Font /Subtype /Type1 /BaseFont /{name} /Encoding /WinAnsiEncoding >>")
    }
  }

  with_index(objects)
}

fn with_index(objects: [Text]) -> Text {
  var body = "%PDF-1.6\n", index = "xref\n0 {objects.size + 1}\n0000000000 65535 f \n"
  for i, object in objects {
    index.add("{body.size.zero_pad(10)} 00000 n \n")
    body.add("{i + 1} 0 obj\n{object}\nendobj\n")
  }

  "{body}{index}trailer\n<< /Size {objects.size + 1} /Root 1 0 R >>\nstartxref\n{body.size}\n%%EOF\n"
}

fn place(point: Point) -> Text { "{to_mm(point.x).to_fixed(3)} {to_mm(point.y).to_fixed(3)}" }

fn path(points: [Point]) -> Text {
  "{place(points[0])} m " + points[1..].map(point => "{place(point)} l ").join("")
}

// Moves the origin to a point, and turns the y axis to a direction.
fn matrix(origin: Point, up: Direction) -> Text { "{up.y} {-up.x} {up.x} {up.y} {place(origin)}" }

pub fn transform(origin: Point, up: Direction) -> Text { "{matrix(origin, up)} cm" }
pub fn stroke(points: [Point]) -> Text { "{path(points)}S" }
pub fn stroke_ring(points: [Point]) -> Text { "{path(points)}s" }
pub fn fill(points: [Point]) -> Text { "{path(points)}f" }
pub fn clip(rings: [List<Point>]) -> Text { rings.map(ring => "{path(ring)}h ").join("") + "W* n" }

// Swaps left and right, so that x is drawn at `width` - x.
pub fn mirror(width: Microns) -> Text { "-1 0 0 1 {place(Point { x: width, y: 0 })} cm" }

// Undoes the commands' transforms, clips and pens once they've drawn.
pub fn group(commands: [Text]) -> Text { "q\n{commands.join("\n")}\nQ" }

// `color` is red, green and blue, each from 0 to 1.
pub fn pen(color: Str, width: F64 = 0.2, dashes: Str = "") -> Text {
  "{color} RG {color} rg {width} w 1 j [{dashes}] 0 d"
}

// This is only for ASCII.
pub fn text(words: Str, start: Point, size: Microns) -> Text {
  escaped = words.replace("\\", "\\\\").replace("(", "\\(").replace(")", "\\)")
  "BT /F {to_mm(size).to_fixed(2)} Tf {place(start)} Td ({escaped}) Tj ET"
}

// A line of wording that starts at the origin. Its codes are escaped, so the file stays ASCII.
pub fn wording(words: Str, font: Font) -> Text {
  var escaped = ""
  for character in words.chars {
    code = helvetica.code(character) else panic("Helvetica has no such character")

    // A PDF would show this as a hyphen.
    if code == helvetica.soft_hyphen { continue }
    if code is '(' | ')' | '\\' | 0x80..=0xff {
      escaped.add("\\{code / 64}{code / 8 % 8}{code % 8}")
    } else {
      escaped.push_char(character)
    }
  }

  "BT /{font.weight.name} {font.size_in_mm().to_fixed(5)} Tf 0 0 Td ({escaped}) Tj ET"
}
