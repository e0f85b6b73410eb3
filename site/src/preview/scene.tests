import ../carton/polygons { encloses, every_style }

const head_on = Camera { turn: 0.0, tilt: 0.0 }

fn rings_in(path: Str) -> List<List<Point>> {
  path.split('M').list()[1..].map(ring => ring.split('L').list().map(pair => {
    numbers = pair.replace(".", "").split(' ').list().filter_map(it => it.to_int())
    Point { x: numbers[0], y: numbers[1] }
  }))
}

// What's on top at a place in the picture, read back from its paths.
fn paint_at(scene: Scene, x: Int, y: Int) -> Paint? {
  point = Point { x: 10 * x, y: 10 * y }
  scene.shapes.last_where(
    it => rings_in(it.path).count(ring => encloses(ring, point)) % 2 == 1
  )?.paint
}

test "the product shows through a window, but not through one that's refused" {
  var design = Design { wants_window: true }
  scene = Scene(Carton(design), 1.0, head_on)
  expect paint_at(scene, 0, 100) == :product and paint_at(scene, 0, -100) == :printed
  expect paint_at(scene, 250, 0) is none
  design.window.width = 70_000
  expect paint_at(Scene(Carton(design), 1.0, head_on), 0, 100) == :printed
}

test "the flat sheet shows its glue from the front, and bare board from behind" {
  carton = Carton(Design {})
  expect paint_at(Scene(carton, 0.0, head_on), -190, 0) == :glue
  expect paint_at(Scene(carton, 0.0, head_on.turned(3.1416, 0.0)), 190, 0) == :reverse
}

test "a closed carton shows only its printed side, from any direction" {
  camera = Camera { turn: each(-0.6, 0.9, 2.4, 4.0), tilt: each(-1.3, 0.3, 1.3) }
  for design in every_style(Design {}) {
    if design.top == :open or design.bottom == :open { continue }
    scene = Scene(Carton(design), 1.0, camera)
    for (x, y) in [(0, 0), (-30, 45), (30, -45)] { expect paint_at(scene, x, y) == :printed }
  }
}

test "the board stays in the picture" (design: Design, moment: u8, turn: i8, tilt: i8) {
  scene =
    Scene(Carton(design), F64(moment) / 255.0, head_on.turned(F64(turn) / 20.0, F64(tilt) / 80.0))
  for shape in scene.shapes.filter(it => it.paint is :printed | :reverse) {
    expect rings_in(shape.path).all(ring => ring.all(it => max(it.x.abs(), it.y.abs()) <= 3000))
  }
}
