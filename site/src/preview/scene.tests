import ../carton/polygons { encloses, every_style }
import ../examples
import ../wording/samples { worded }

const head_on = Camera { turn: 0.0, tilt: 0.0 }

fn scene_of(design: Design, progress: F64, camera: Camera) -> Scene {
  carton = Carton(design)
  Scene(carton, Lettering(carton), progress, camera)
}

fn rings_in(path: Str) -> List<List<Point>> {
  path.split('M').list()[1..].map(ring => ring.split('L').list().map(pair => {
    numbers = pair.replace(".", "").split(' ').list().filter_map(it => it.to_int())
    Point { x: numbers[0], y: numbers[1] }
  }))
}

// What's on top at a place in the picture, read back from its paths.
fn paint_at(scene: Scene, x: Int, y: Int) -> Paint? {
  point = Point { x: 10 * x, y: 10 * y }
  scene.shapes.last_where(it => covers(it, point))?.paint
}

test "the product shows through a window, but not through one that's refused" {
  var design = Design { wants_window: true }
  scene = scene_of(design, 1.0, head_on)
  expect paint_at(scene, 0, 100) == :product and paint_at(scene, 0, -100) == :printed
  expect paint_at(scene, 250, 0) is none
  design.window.width = 70_000
  expect paint_at(scene_of(design, 1.0, head_on), 0, 100) == :printed
}

test "the flat sheet shows its glue from the front, and bare board from behind" {
  expect paint_at(scene_of(Design {}, 0.0, head_on), -190, 0) == :glue
  expect paint_at(scene_of(Design {}, 0.0, head_on.turned(3.1416, 0.0)), 190, 0) == :reverse
}

test "a closed carton shows only its printed side, from any direction" {
  camera = Camera { turn: each(-0.6, 0.9, 2.4, 4.0), tilt: each(-1.3, 0.3, 1.3) }
  for design in every_style(Design {}) {
    if design.top == :open or design.bottom == :open { continue }
    scene = scene_of(design, 1.0, camera)
    for (x, y) in [(0, 0), (-30, 45), (30, -45)] { expect paint_at(scene, x, y) == :printed }
  }
}

test "the board stays in the picture" (design: Design, moment: u8, turn: i8, tilt: i8) {
  scene = scene_of(design, F64(moment) / 255.0, head_on.turned(F64(turn) / 20.0, F64(tilt) / 80.0))
  for shape in scene.shapes.filter(it => it.paint is :printed | :reverse) {
    expect rings_in(shape.path).all(ring => ring.all(it => max(it.x.abs(), it.y.abs()) <= 3000))
  }
}

// A line's transform: the way that it reads, the way down, and where it starts.
fn columns_of(seen: SeenLine) -> List<Vec2<F64>> {
  numbers = seen.placing.trim_prefix("matrix(")
    .trim_suffix(")")
    .words()
    .list()
    .filter_map(it => it.to_float())
  List.filled_by(3, i => vec2(numbers[2 * i], numbers[2 * i + 1]))
}

fn middle_of(seen: SeenLine) -> Point {
  columns = columns_of(seen)
  at = (columns[2] + columns[0] * (to_mm(seen.line.area.width()) / 2.0)) * 10.0
  Point {
    x: at.x.round().to_int() else panic("it's lost"),
    y: at.y.round().to_int() else panic("it's lost"),
  }
}

fn covers(shape: Shape, point: Point) -> Bool {
  rings_in(shape.path).count(ring => encloses(ring, point)) % 2 == 1
}

// The headings whose middles are on their own board, with nothing painted over them.
fn headings_in_view(scene: Scene) -> List<SeenLine> {
  var found = List<SeenLine>()
  for i, shape in scene.shapes {
    found += shape.wording.filter(seen => {
      seen.line.font.weight == :bold
        and scene.shapes.find_last_where(it => covers(it, middle_of(seen))) == i
    })
  }

  found
}

test "each face of a closed carton shows its own wording, upright, and no other's" {
  set_time_limit(120s)
  for design in every_style(worded(examples.soap)) {
    for (title, turn, tilt, has_face) in [
      ("Front", 0.0, 0.0, true),
      ("Back", 3.1416, 0.0, true),
      ("Left side", 1.5708, 0.0, true),
      ("Right side", -1.5708, 0.0, true),
      ("Top", 0.0, 1.5708, design.top != :open),
      ("Bottom", 0.0, -1.5708, design.bottom is not :open | :snap_lock),
    ] {
      seen = headings_in_view(scene_of(design, 1.0, Camera { turn, tilt }))
      expect seen.map(it => it.line.text).join(" ") == if has_face { title } else { "" }
      expect seen.map(columns_of).all(it => it[0].x > 1.0 and it[1].y > 1.0)
    }
  }
}

test "the flat sheet has wording on its printed side only" {
  design = worded(examples.soap)
  count = Lettering(Carton(design)).lines().size
  expect scene_of(design, 0.0, head_on).shapes.sum(it => it.wording.size) == count
  expect scene_of(design, 0.0, head_on.turned(3.1416, 0.0)).shapes.all(it => it.wording.is_empty())
}

test "a hang tab hides the wording on the lid from behind" {
  (design, behind) = (worded(examples.soap), Camera { turn: 2.7, tilt: 0.4 })
  for has_hang_tab in [false, true] {
    scene = scene_of(Design { ..design, has_hang_tab }, 1.0, behind)
    expect scene.shapes.any(shape => shape.wording.any(it => it.line.text == "Top"))
    expect headings_in_view(scene).any(it => it.line.text == "Top") != has_hang_tab
  }
}
