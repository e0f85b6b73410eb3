import ../carton/carton { Carton }
import ../carton/design { Design }
import ../carton/perforation { SlitLimit }
import ./drawings { Drawing, Words, drawing_of, facing, read_mm, with_window }

// An entity's values, by their codes.
type Entity = Map<Int, Text>

fn read_entities(file: Str) -> List<Entity> {
  var all = List<Entity>()
  for pair in file.lines().chunks(2) {
    code = pair[0].to_int() else panic("that isn't a code")
    if code == 0 { all.push(Map()) }
    edit entity = all[all.size - 1]

    // The map would hide a code that's repeated, which only the header may do.
    expect not entity.has(code) or entity[0] == "SECTION"
    entity[code] = pair[1]
  }

  all
}

// The values that one code has, in every entity of one kind on one layer.
fn values(file: Str, kind: Str, layer: Str, code: Int) -> List<Text> {
  read_entities(file).filter(it => it[0] == kind and it.get(8) == layer).map(it => it[code])
}

test "a sleeve's lines are on their layers, in millimeters" {
  file = write(Dieline(Carton(Design { top: :open, bottom: :open, wants_window: true })))
  expect values(file, "VERTEX", "CREASE", 10)
    == ["97.5", "97.5", "162.5", "162.5", "65", "65", "0.5", "0.5"]
  expect values(file, "VERTEX", "CREASE", 20)[..2] == ["0", "90"]
  expect values(file, "POLYLINE", "CUT", 70) == ["1", "1"]
  expect values(file, "VERTEX", "GLUE", 10) == ["-10.5", "-10.5", "-0.5", "-0.5"]
  expect values(file, "TEXT", "UPRIGHT", 1) == ["Front", "Left side", "Right side", "Back", "Seam"]
  expect file.ends_with("0\nENDSEC\n0\nEOF\n")
}

fn read_point(of: Entity, code: Int) -> Point {
  Point { x: read_mm(of[code]), y: read_mm(of[code + 10]) }
}

fn read_drawing(file: Str) -> Drawing {
  var seen = Drawing {}, points = List<Point>(), layer = "", is_closed = false
  for it in read_entities(file) {
    match it[0] {
      "POLYLINE" => (points, layer, is_closed) = ([], it[8], it[70] == "1")
      "VERTEX" if it[8] == layer => points.push(read_point(it, 10))
      "SEQEND" => match (layer, is_closed) {
        // A slit has to come before every closed cut.
        ("CUT", false) if seen.cuts.is_empty() => seen.slits.push(points)
        ("CUT", true) => seen.cuts.push(points)
        ("CREASE", false) => seen.creases.push(points)
        ("GLUE", true) => seen.glue.push(points)
        ("GLUE_ON_REVERSE", true) => seen.reverse_glue.push(points)
        ("UPRIGHT", false) => seen.arrows.push(points)
        else => panic("a line doesn't belong on its layer")
      }
      // A DXF's angles go counterclockwise.
      "TEXT" if it[8] == "UPRIGHT" => seen.names.push(Words {
        text: it[1],
        baseline: read_point(it, 11),
        upright: facing(-(it[50].to_int() else panic("that isn't an angle"))),
      })
      "SECTION" | "ENDSEC" | "EOF" => {}
      else => panic("an entity doesn't belong in the file")
    }
  }

  seen
}

test "the file has all of the pattern, and nothing else" (design: Design) {
  dieline = with_window(design)
  expect read_drawing(write(dieline)) == drawing_of(dieline)
}

test "a perforated file has its slits before the other cuts, in red, and no creases" (
  design: Design,
  longest: SlitLimit,
) {
  dieline = with_window(design).perforated(longest)
  file = write(dieline)
  expect read_drawing(file) == drawing_of(dieline) and not file.contains("CREASE")
  expect values(file, "POLYLINE", "CUT", 62).all(color => color == "1")
}

test "the header says that the units are millimeters" {
  expect write(with_window(Design {})).contains("\n9\n$INSUNITS\n70\n4\n")
}

test "a name's capitals are seven tenths of its label's size" {
  label = Label { text: "Front", center: Point { x: 0, y: 0 }, size: 5000, upright: :up }
  file = write(Dieline { ..with_window(Design {}), labels: [label] })
  expect values(file, "TEXT", "UPRIGHT", 40) == ["3.5"]
}
