import ../carton/carton { Carton }
import ../carton/design { Design, Wording }
import ../carton/geometry { Point, Rect }
import ../carton/perforation { SlitLimit }
import ../wording/lettering { Lettering }
import ../wording/samples { french, soap_with, worded }
import ./drawings { Drawing, Words, drawing_of, facing, read_mm, with_window }

fn group(file: Str, id: Str) -> Text {
  file.lines().first_where(it => it.contains("id=\"{id}\"")) else ""
}

test "a unit of the drawing is a millimeter, and each kind of mark has its group" {
  file = write(Dieline(Carton(Design { wants_window: true })))
  expect file.contains(`width="218.25mm" height="197.5mm" viewBox="-16.5 -143.75 218.25 197.5"`)
  paths =
    ["cuts", "creases", "upright"].map(id => group(file, id).split_text("<path").list().size - 1)
  expect paths == [2, 12, 13]
  expect group(file, "creases").contains("M65 0.25L65 -90.25")
  expect group(file, "glue").contains("M-10.5 -86L-10.5 -4L-0.5 -4L-0.5 -86Z")
  expect group(file, "glue-on-reverse").contains("M184.75 -90L184.75 0L196.75 0L196.75 -90Z")
  expect group(file, "upright").contains(`rotate(180)" font-size="4.627">Top<`)
}

// The values of one attribute, wherever it's used.
fn attributes(text: Str, name: Str) -> List<Text> {
  text.split_text(" {name}=\"").list()[1..].map(rest => Text(rest.cut('"').0))
}

// In an SVG, y points down.
fn read_point(pair: Str) -> Point {
  numbers = pair.split(' ').list()
  Point { x: read_mm(numbers[0]), y: -read_mm(numbers[1]) }
}

fn read_paths(file: Str, id: Str, are_closed: Bool) -> List<List<Point>> {
  attributes(group(file, id), "d").map(steps => {
    expect steps.starts_with("M") and steps.ends_with("Z") == are_closed
    steps[1..].cut('Z').0.split('L').list().map(read_point)
  })
}

fn unescaped(text: Str) -> Text {
  text.replace("&lt;", "<").replace("&gt;", ">").replace("&amp;", "&")
}

fn read_words(element: Str) -> Words {
  [_, place, turn] = element.cut('>').0.split('(').list().map(it => Text(it.cut(')').0))
    else panic("the text isn't moved and turned")
  Words {
    text: unescaped(element.cut('<').0.cut('>').1 else ""),
    baseline: read_point(place),
    upright: facing(turn.to_int() else panic("that isn't an angle")),
  }
}

test "the file has all of the pattern, and nothing else" (design: Design) {
  dieline = with_window(design)
  file = write(dieline)
  expect drawing_of(dieline) == Drawing {
    cuts: read_paths(file, "cuts", are_closed: true),
    creases: read_paths(file, "creases", are_closed: false),
    glue: read_paths(file, "glue", are_closed: true),
    reverse_glue: read_paths(file, "glue-on-reverse", are_closed: true),
    arrows: read_paths(file, "upright", are_closed: false),
    names: file.split_text("<text").list()[1..].map(read_words),
  }
}

test "a perforated file has a path for each slit, before the other cuts, and no other change" (
  design: Design,
  longest: SlitLimit,
) {
  creased = with_window(design)
  dieline = creased.perforated(longest)
  (file, plain) = (write(dieline), write(creased))
  (start, some(closed_cuts)) = group(plain, "cuts").cut('>') else panic("the group has no tag")
  slits = group(file, "cuts").strip_prefix("{start}>")?.strip_suffix(closed_cuts)
    else panic("the cuts have changed")
  expect read_paths("{start}>{slits}", "cuts", are_closed: false) == drawing_of(dieline).slits
  expect attributes(group(file, "creases"), "d").is_empty()

  var restored = file
  for id in ["creases", "cuts"] {
    restored = restored.replace(group(file, id), group(plain, id))
  }

  expect restored == plain
}

test "every cut is in view, at full size" (design: Design) {
  file = write(with_window(design))
  [x, y, width, height] = attributes(file, "viewBox")[0].split(' ').list().map(read_mm)
    else panic("a view box has four numbers")
  for (name, length) in [("width", width), ("height", height)] {
    expect attributes(file, name)[0].strip_suffix("mm").map(read_mm) == length
  }

  in_view = Rect { left: x, bottom: -y - height, right: x + width, top: -y }.grown(-1 * mm)
  expect read_paths(file, "cuts", are_closed: true).all(cut => cut.all(it => in_view.holds(it)))
}

test "cuts are solid red and creases dashed blue, which is how a machine tells them apart" {
  file = write(with_window(Design {}))
  styles = ["cuts", "creases"].map(id => {
    ["fill", "stroke", "stroke-dasharray"].flat_map(name => attributes(group(file, id), name))
  })

  expect styles[0] == ["none", "#ff0000"] and styles[1] == ["none", "#0000ff", "2 1"]
}

test "the wording has a layer, with each line in its place, and the others stay as they are" (
  design: Design,
) {
  carton = Carton(worded(design))
  lines = Lettering(carton).lines()
  (file, plain) = (write(Dieline(carton), wording: lines), write(Dieline(carton)))
  layer = group(file, "wording")
  expect layer.split_text("<text")[1..].map(read_words)
    == lines.map(it => Words { text: it.text, baseline: it.start(), upright: it.upright })
  expect file.replace(layer, group(plain, "wording")) == plain
}

test "wording is black Helvetica at its true size, and none of it is taken for markup" {
  carton = Carton(soap_with(:back, Wording { small_print: french }))
  layer = group(write(Dieline(carton), wording: Lettering(carton).lines()), "wording")
  expect layer.starts_with(`<g id="wording" fill="#000000" font-family="Helvetica,`)
  expect layer.contains(">Crème &amp; miel (50%) &lt;new&gt; – 4 €</text>")
  expect attributes(layer, "font-size") == ["5.6444", "2.8222"]
  expect attributes(layer, "font-weight") == ["700", "400"]
  expect attributes(layer, "textLength").map(it => (read_mm(it) + 50) / 100) == [405, 417]
}
