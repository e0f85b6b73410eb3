// The pattern as a DXF drawing in millimeters, in the old R12 format that most programs can read.
import ../carton/dieline { Dieline, Label }
import ../carton/geometry { Point, to_mm }

// The colors are numbers from DXF's own palette.
table Layer    | title: Str        | color: Int {
  cut          | "CUT"             | 1
  crease       | "CREASE"          | 5
  glue         | "GLUE"            | 30
  reverse_glue | "GLUE_ON_REVERSE" | 51
  upright      | "UPRIGHT"         | 8
}

// A DXF file is a list of values, each after a code that says what it is.
type Tags = List<(Int, Text)>

pub fn write(dieline: Dieline) -> Text {
  header: Tags = [(9, "$ACADVER"), (1, "AC1009"), (9, "$INSUNITS"), (70, "4")]
  var tags = section("HEADER", header) + section("ENTITIES", entities(dieline))
  tags.push((0, "EOF"))
  tags.map(((code, value)) => "{code}\n{value}\n").join("")
}

fn section(name: Str, contents: Tags) -> Tags {
  var tags: Tags = [(0, "SECTION"), (2, name)]
  tags.extend(contents)
  tags.push((0, "ENDSEC"))
  tags
}

fn entities(dieline: Dieline) -> Tags {
  var tags: Tags = []
  for crease in dieline.creases { tags += polyline(:crease, [crease.from, crease.to]) }
  for slit in dieline.slits { tags += polyline(:cut, [slit.from, slit.to]) }
  for cut in dieline.cuts { tags += polyline(:cut, cut, is_closed: true) }
  for glue in dieline.glue {
    layer: Layer = if glue.is_on_reverse { :reverse_glue } else { :glue }
    tags += polyline(layer, glue.area.corners(), is_closed: true)
  }

  for label in dieline.labels { tags += polyline(:upright, label.arrow()) + text(label) }
  tags
}

fn entity(kind: Str, layer: Layer, at: Point, details: Tags) -> Tags {
  start: Tags = [(0, kind), (8, layer.title), (62, "{layer.color}")]
  start + place(10, at) + details
}

fn place(code: Int, at: Point) -> Tags { [(code, "{to_mm(at.x)}"), (code + 10, "{to_mm(at.y)}")] }

fn polyline(layer: Layer, points: [Point], is_closed: Bool = false) -> Tags {
  flags = if is_closed { "1" } else { "0" }
  var tags = entity("POLYLINE", layer, Point { x: 0, y: 0 }, [(66, "1"), (70, flags)])
  for point in points { tags += entity("VERTEX", layer, point, []) }
  tags.push((0, "SEQEND"))
  tags
}

// A text's height is that of its capitals, and code 72 centers it on the point at code 11.
fn text(label: Label) -> Tags {
  height = to_mm(label.size * 7 / 10)
  details: Tags = [(40, "{height}"), (1, label.text), (50, "{-label.upright.degrees}"), (72, "1")]
  entity("TEXT", :upright, label.baseline(), details + place(11, label.baseline()))
}
