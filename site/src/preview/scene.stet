// The picture of a carton at one moment of its folding, as shapes to paint in order.
import vectors { Vec2, vec2, vec3 }
import extra/space { Bounds, Pose }
import ../carton/carton { Carton }
import ../carton/cuts
import ../carton/design { Design }
import ../carton/geometry { Point, Segment, mm, to_mm }
import ../carton/pattern { Panel }
import ../wording/lettering { Lettering }
import ../wording/setting { Line }
import ./assembly
import ./camera { Camera }
import ./depth { Paint, Patch, Polygon, SeenLine }
import ./folding { Spot, on_sheet }

// The picture runs this far each way from its middle.
pub const half_size = 300.0

// `light` is from 0, in full shade, to 1. Wording is painted with its shape, and clipped to it.
pub data Shape { paint: Paint, path: Text, light: F64, wording: List<SeenLine> }

pub data Scene { shadow: Text, shapes: List<Shape>, product_opacity: F64 }

// A camera that's aimed at the carton, and far enough back to take in all of it.
data Lens { camera: Camera, center: Spot, radius: F64 }

fn Lens.eye(self) -> Spot { vec3(0.0, 0.0, 5.0 * @radius) }
fn Lens.sees(self, spot: Spot) -> Spot { @camera.sees(spot - @center) }
fn Lens.faces(self, seen: Spot, normal: Spot) -> Bool { (@eye() - seen).dot(normal) > 0.0 }

fn Lens.project(self, seen: Spot) -> Vec2<F64> {
  vec2(seen.x, -seen.y) * (0.9 * half_size / @radius * @eye().z / (@eye().z - seen.z))
}

fn Lens.path(self, rings: [List<Spot>]) -> Text {
  var path = ""
  for ring in rings {
    for i, seen in ring {
      at = @project(seen)
      path.add("{if i == 0 { "M" } else { "L" }}{at.x.to_fixed(1)} {at.y.to_fixed(1)}")
    }
  }

  path
}

pub fn Scene.new(carton: Carton, lettering: Lettering, progress: F64, camera: Camera) -> Scene {
  (design, panels) = (carton.design, carton.pattern.panels)
  poses = folding.poses(design, carton.pattern, progress)
  whole = Bounds.from_points(panels.flat_map(it => posed(it.bounds.corners(), poses[it.part])))
  lens = Lens { camera, center: whole.center(), radius: whole.size().length() / 2.0 }
  arrival = assembly.done(design, :product, progress)

  var polygons =
    panels.map(panel => panel_polygon(carton, lettering, panel, poses[panel.part], lens))
  if arrival > 0.0 { polygons.append(product_polygons(design, arrival, lens)) }
  Scene {
    shadow: shadow(whole, lens),
    shapes: depth.far_to_near(polygons).flat_map(polygon => shapes_of(polygon, lens)),
    product_opacity: min(1.0, 8.0 * arrival),
  }
}

fn posed(points: [Point], pose: Pose<F64>) -> List<Spot> {
  points.map(point => pose.transform_point(on_sheet(point)))
}

fn Lens.sees_ring(self, points: [Point], pose: Pose<F64>) -> List<Spot> {
  posed(points, pose).map(spot => @sees(spot))
}

fn panel_polygon(
  carton: Carton,
  lettering: Lettering,
  panel: Panel,
  pose: Pose<F64>,
  lens: Lens,
) -> Polygon {
  outline = lens.sees_ring(panel.outline, pose)
  outward = lens.camera.sees(pose.turn.rotate(vec3(0.0, 0.0, 1.0)))
  is_reverse = not lens.faces(outline[0], outward)
  patches = artwork(carton, panel, is_reverse).map(((paint, rings)) => {
    lines = if paint == :printed { lettering.lines_on(panel.part) } else { [] }
    Patch {
      paint,
      rings: rings.map(ring => lens.sees_ring(ring, pose)),
      wording: lines.map(line => lens.sees_line(line, pose)),
    }
  })

  Polygon { normal: if is_reverse { -outward } else { outward }, outline, patches }
}

// What shows on one side of a panel, from the board upward.
fn artwork(carton: Carton, panel: Panel, is_reverse: Bool) -> List<(Paint, List<List<Point>>)> {
  holes = carton.holes_in(panel)
  edges = cuts.free_edges(panel.outline, carton.pattern) + holes.flat_map(it => cuts.edges_of(it))
  var layers = List<(Paint, List<List<Point>>)>()
  layers.push((if is_reverse { :reverse } else { :printed }, holes + [panel.outline]))
  if panel.glue is some(glue) and not is_reverse and not glue.is_on_reverse {
    layers.push((:glue, [glue.area.corners()]))
  }

  if panel.crease is some(crease) { layers.push((:fold, [ends(crease.line.diagonal())])) }
  layers.push((:edge, edges.map(ends)))
  layers
}

fn ends(segment: Segment) -> List<Point> { [segment.from, segment.to] }

// The product is lowered in from above.
fn product_polygons(design: Design, arrival: F64, lens: Lens) -> List<Polygon> {
  box = folding.product_space(design)
  half = box.size() / 2.0
  middle = lens.sees(box.center() + vec3(0.0, 2.2 * half.y * (1.0 - arrival), 0.0))
  axes = [vec3(half.x, 0.0, 0.0), vec3(0.0, half.y, 0.0), vec3(0.0, 0.0, half.z)].map(
    it => lens.camera.sees(it)
  )
  var polygons = List<Polygon>()
  for i, axis in axes {
    (a, b) = (axes[(i + 1) % 3], axes[(i + 2) % 3])
    for out in [axis, -axis] {
      if not lens.faces(middle + out, out) { continue }
      outline = [a + b, a - b, -a - b, b - a].map(corner => middle + out + corner)
      polygons.push(Polygon {
        normal: out.normalize_or_zero(),
        outline,
        patches: [Patch { paint: :product, rings: [outline] }],
      })
    }
  }

  polygons
}

fn shapes_of(polygon: Polygon, lens: Lens) -> List<Shape> {
  lamp = vec3(-0.45, 0.7, 0.55).normalize_or_zero()
  light = (1.0 + polygon.normal.dot(lamp)) / 2.0
  polygon.patches.map(patch => Shape {
    paint: patch.paint,
    path: lens.path(patch.rings),
    light,
    wording: patch.wording,
  })
}

// SVG has no perspective, so this gets both ends of the line right, and its height in the middle.
fn Lens.sees_line(self, line: Line, pose: Pose<F64>) -> SeenLine {
  (start, way, width) = (line.start(), line.upright.y, line.area.width())
  points = [(0, 0), (width, 0), (width / 2, 0), (width / 2, -mm)].map(((along, up)) => {
    Point { x: start.x + way * along, y: start.y + way * up }
  })

  [from, to, middle, below] =
    @sees_ring(points, pose).map(seen => @project(seen)) else panic("four points were seen")
  columns = [(to - from) / to_mm(width), below - middle, from]
  numbers = columns.map(it => "{it.x.to_fixed(4)} {it.y.to_fixed(4)}")
  SeenLine { line, placing: "matrix({numbers.join(" ")})" }
}

// The patch of floor under the carton, unless that's seen from below.
fn shadow(whole: Bounds<F64>, lens: Lens) -> Text {
  Bounds { low, high } = whole.expand(lens.radius / 30.0)
  corners = [(low.x, low.z), (high.x, low.z), (high.x, high.z), (low.x, high.z)]
  floor = corners.map(((x, z)) => lens.sees(vec3(x, low.y, z)))
  if lens.faces(floor[0], lens.camera.sees(vec3(0.0, 1.0, 0.0))) { lens.path([floor]) } else { "" }
}
