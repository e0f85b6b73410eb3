// Just enough of the PDF format for lines, flat colors and ASCII text.
import ../carton/geometry { Direction, Microns, Point, to_mm }

const points_per_mm = 72.0 / 25.4

// Each page is a list of drawing commands, in millimeters from its bottom left corner.
pub fn document(width: Microns, height: Microns, pages: [List<Text>]) -> Text {
  size = [width, height].map(length => (to_mm(length) * points_per_mm).to_fixed(3)).join(" ")
  scale = points_per_mm.to_fixed(7)
  kids = List.filled_by(pages.size, i => "{4 + 2 * i} 0 R").join(" ")
  var objects: List<Text> = [
    "<< /Type /Catalog /Pages 2 0 R /ViewerPreferences << /PrintScaling /None >> >>",
    "<< /Type /Pages /Kids [{kids}] /Count {pages.size} >>",
    "<< /Type /Font /Subtype /Type1 /BaseFont /Helvetica >>",
  ]
  for commands in pages {
    content = "{scale} 0 0 {scale} 0 0 cm\n{commands.join("\n")}"
    links = "/Parent 2 0 R /Resources << /Font << /F 3 0 R >> >> /Contents {objects.size + 2} 0 R"
    objects.push("<< /Type /Page /MediaBox [0 0 {size}] {links} >>")
    objects.push("<< /Length {content.size} >>\nstream\n{content}\nendstream")
  }

  with_index(objects)
}

fn with_index(objects: [Text]) -> Text {
  var body = "%PDF-1.6\n", index = "xref\n0 {objects.size + 1}\n0000000000 65535 f \n"
  for i, object in objects {
    index.add("{body.size.zero_pad(10)} 00000 n \n")
    body.add("{i + 1} 0 obj\n{object}\nendobj\n")
  }

  "{body}{index}trailer\n<< /Size {objects.size + 1} /Root 1 0 R >>\nstartxref\n{body.size}\n%%EOF\n"
}

fn place(point: Point) -> Text { "{to_mm(point.x).to_fixed(3)} {to_mm(point.y).to_fixed(3)}" }

fn path(points: [Point]) -> Text {
  "{place(points[0])} m " + points[1..].map(point => "{place(point)} l ").join("")
}

// Moves the origin to a point, and turns the y axis to a direction.
fn matrix(origin: Point, up: Direction) -> Text { "{up.y} {-up.x} {up.x} {up.y} {place(origin)}" }

pub fn transform(origin: Point, up: Direction) -> Text { "{matrix(origin, up)} cm" }
pub fn stroke(points: [Point]) -> Text { "{path(points)}S" }
pub fn stroke_ring(points: [Point]) -> Text { "{path(points)}s" }
pub fn fill(points: [Point]) -> Text { "{path(points)}f" }
pub fn clip(rings: [List<Point>]) -> Text { rings.map(ring => "{path(ring)}h ").join("") + "W* n" }

// Undoes the commands' transforms, clips and pens once they've drawn.
pub fn group(commands: [Text]) -> Text { "q\n{commands.join("\n")}\nQ" }

// `color` is red, green and blue, each from 0 to 1.
pub fn pen(color: Str, width: F64 = 0.2, dashes: Str = "") -> Text {
  "{color} RG {color} rg {width} w 1 j [{dashes}] 0 d"
}

pub fn text(words: Str, start: Point, size: Microns) -> Text {
  escaped = words.replace("\\", "\\\\").replace("(", "\\(").replace(")", "\\)")
  "BT /F {to_mm(size).to_fixed(2)} Tf {place(start)} Td ({escaped}) Tj ET"
}
