// These fold the pattern shut as solid board, which checks the layout's allowances in another way
// than they were worked out.
import ../carton/cuts
import ../carton/design { Wall }
import ../carton/designs { tiny }
import ../carton/markings
import ../carton/polygons { encloses, every_style }

// A thickness that's an odd number of micrometers can't be halved exactly.
const rounding = 0.002

data Slab { panel: Panel, pose: Pose<F64>, solid: Bounds<F64> }

fn closed(design: Design) -> List<Slab> {
  pattern = Pattern(design)
  found = poses(design, pattern, 1.0)
  pattern.panels.map(panel => {
    pose = found[panel.part]
    Slab { panel, pose, solid: solid(design, pose, panel.outline.map(on_sheet)) }
  })
}

fn solid(design: Design, pose: Pose<F64>, spots: [Spot]) -> Bounds<F64> {
  half = vec3(0.0, 0.0, to_mm(design.thickness) / 2.0)
  Bounds.from_points(
    spots.flat_map(spot => [spot + half, spot - half].map(it => pose.transform_point(it)))
  )
}

fn slab(design: Design, part: Part) -> Slab {
  closed(design).first_where(it => it.panel.part == part) else panic("no such part")
}

fn collide(a: Bounds<F64>, b: Bounds<F64>) -> Bool { a.expand(-rounding).intersects(b) }
fn is_near(a: Spot, b: Spot) -> Bool { (a - b).length() < rounding }

fn interlocks(design: Design, part: Part) -> Bool {
  design.bottom == :snap_lock and part is :flap(:bottom, _)
}

// A box round the whole of a sloping flap is mostly air, so its edge is followed in short
// stretches.
fn runs_into(design: Design, a: Slab, b: Slab) -> Bool {
  if not collide(a.solid, b.solid) { return false }
  if not interlocks(design, a.panel.part) { return true }
  cuts.edges_of(a.panel.outline).any(edge => {
    stops = List.filled_by(51, i => on_sheet(edge.from).mix(on_sheet(edge.to), F64(i) / 50.0))
    List.filled_by(50, i => solid(design, a.pose, stops[i..i + 2])).any(it => collide(it, b.solid))
  })
}

fn check_fit(design: Design) {
  slabs = closed(design)
  var clashes = List<(Part, Part)>()
  kept_clear = product_space(design).expand(to_mm(design.clearance))
  for i, a in slabs {
    expect not collide(a.solid, kept_clear)
    for b in slabs[..i] {
      // Two panels share the board in their bend, and a snap lock's flaps pass through each other.
      if a.panel.crease?.parent == b.panel.part { continue }
      if interlocks(design, a.panel.part) and interlocks(design, b.panel.part) { continue }
      if runs_into(design, a, b) and runs_into(design, b, a) {
        clashes.push((a.panel.part, b.panel.part))
      }
    }
  }

  expect clashes == []
}

test "closed, no board runs into other board, or into the product's space" (design: Design) {
  check_fit(design)
}

test "that holds for every style of the smallest carton, in the thickest board" {
  for design in every_style(tiny) { check_fit(design) }
}

test "the seam lies flat against the inside of the right wall, where that's marked" (
  design: Design,
) {
  (seam, wall) = (slab(design, :seam), slab(design, :wall(:right)))
  expect (seam.solid.high.x - wall.solid.low.x).abs() < rounding
  expect seam.panel.glue is some(glue)
    and wall.panel.glue is some(landing)
    and posed(wall, landing.area.corners())
      .expand(to_mm(design.thickness) + rounding)
      .contains_bounds(posed(seam, glue.area.corners()))
}

fn posed(slab: Slab, points: [Point]) -> Bounds<F64> {
  Bounds.from_points(points.map(point => slab.pose.transform_point(on_sheet(point))))
}

test "the seam doesn't share the right wall's plane, as it once did" {
  design = Design { thickness: 1000 }
  gap = slab(design, :wall(:right)).solid.center().x - slab(design, :seam).solid.center().x
  expect (gap - 1.0).abs() < rounding
}

test "a tuck presses on the wall, or on the tab's liner" (any_design: Design) {
  design = Design { ..any_design, top: :tuck }
  tuck = slab(design, :tuck(:top)).solid
  gap = if design.has_hang_tab {
    tuck.low.z - slab(design, :tab_liner).solid.high.z
  } else {
    slab(design, :wall(:front)).solid.low.z - tuck.high.z
  }

  expect gap.abs() < rounding
}

test "a hang tab's two holes line up" (any_design: Design) {
  design = Design { ..any_design, has_hang_tab: true }
  holes = [slab(design, :wall(:back)), slab(design, :tab_liner)].map(
    it => posed(it, it.panel.hole else [])
  )
  expect is_near(holes[1].center() - holes[0].center(), vec3(0.0, 0.0, to_mm(design.thickness)))
}

test "the closed carton measures what the page says" (any_design: Design) {
  design = Design { ..any_design, has_hang_tab: false }
  var whole = Bounds.empty<F64>()
  for it in closed(design) { whole = whole.union(it.solid) }
  [width, depth, height] = layout.outside_size(design)
  error = vec3(to_mm(width), to_mm(height), to_mm(depth)) - whole.size()
  expect error.x.abs() < rounding and error.z.abs() < rounding

  // A sloping tongue has no bend here to stand on, which loses up to half a thickness.
  lost = if design.bottom == :snap_lock { to_mm(design.thickness) / 2.0 } else { 0.0 }
  expect -rounding < error.y < lost + rounding
}

test "each arrow points up, or back on the top, or forward on the bottom" {
  for design in every_style(Design {}) {
    for it in closed(design) {
      arrow = markings.upright(it.panel.part)
      wanted = match it.panel.part {
        :flap(:top, _) => vec3(0.0, 0.0, -1.0)
        :flap(:bottom, _) => vec3(0.0, 0.0, 1.0)
        else => vec3(0.0, 1.0, 0.0)
      }

      expect it.pose.turn.rotate(vec3(F64(arrow.x), F64(arrow.y), 0.0)).dot(wanted) > 0.99
    }
  }
}

test "a tab's liner lands just where the back is marked" (any_design: Design) {
  design = Design { ..any_design, has_hang_tab: true }
  (back, liner) = (slab(design, :wall(:back)), slab(design, :tab_liner).solid)
  marked = posed(back, back.panel.glue?.area.corners() else [])
  expect (marked.low - liner.low).xy().length() < rounding
  expect (marked.high - liner.high).xy().length() < rounding
}

test "nothing swings through the front on the way" {
  progress = F64(each(0..=40)) / 40.0
  for design in every_style(Design {}) {
    pattern = Pattern(design)
    found = poses(design, pattern, progress)
    for panel in pattern.panels {
      expect panel.outline.all(it => found[panel.part].transform_point(on_sheet(it)).z < rounding)
    }
  }
}

fn microns(length: F64) -> Int {
  (length * 1000.0).round().to_int() else panic("it isn't finite")
}

fn from_above(spot: Spot) -> Point { Point { x: microns(spot.x), y: microns(spot.z) } }

// Some points of a flap, seen from above. One that slopes is pressed flat, as the product would.
fn pressed_flat(flap: Slab, points: [Point]) -> List<Point> {
  crease = flap.panel.crease else panic("a flap has no crease")
  points.map(point => {
    foot = flap.pose.transform_point(on_sheet(Point { ..point, y: crease.line.top }))
    out = flap.pose.transform_point(on_sheet(point)) - foot
    from_above(foot + vec3(out.x, 0.0, out.z).normalize_or_zero() * out.length())
  })
}

fn plan_of(flap: Slab) -> List<Point> { pressed_flat(flap, flap.panel.outline) }

fn flaps_at(slabs: [Slab], end: End) -> List<Slab> {
  slabs.filter(it => it.panel.part is :flap(at, _) and at == end)
}

// Flaps need play to swing past the walls, so that much is left out round the product's space.
fn check_ends(design: Design) {
  space = product_space(design).expand(to_mm(design.clearance) - 0.25)
  slabs = closed(design)
  for (end, is_open) in [(End.top, design.top == :open), (End.bottom, design.bottom == :open)] {
    flaps = flaps_at(slabs, end).map(plan_of)
    for i in 0..=16 {
      for j in 0..=16 {
        point = from_above(space.low + space.size() * vec3(F64(i), 0.0, F64(j)) / 16.0)
        expect flaps.any(flap => encloses(flap, point)) != is_open
      }
    }
  }
}

test "an end that isn't open covers the product's space" (design: Design) { check_ends(design) }

test "a snap lock's floor has no chink along the left wall" {
  design = Design { width: 78_000, depth: 78_000, thickness: 1500, bottom: :snap_lock }
  corner = product_space(design).expand(to_mm(design.clearance)).low
  point = from_above(corner + vec3(1.0, 0.0, 2.0))
  expect flaps_at(closed(design), :bottom).any(flap => encloses(plan_of(flap), point))
}

test "both dust flaps come up to a tuck at the back" {
  design = Design { thickness: 1500 }
  flap = slab(design, :flap(:bottom, each(Wall.left, Wall.right)))
  expect microns(flap.solid.low.z - slab(design, :tuck(:bottom)).solid.high.z) == 200
}

test "a glued top stops closer to a tab's liner on thin board" {
  (thickness, gap) = each((500, 200), (300, 150), (200, 100))
  design = Design { thickness, top: :sealed, has_hang_tab: true }
  top = slab(design, :flap(:top, :front))
  expect microns(top.solid.low.z - slab(design, :tab_liner).solid.high.z) == gap
}

// Each flap's glue has another flap lying directly on all of it, on its printed side.
fn check_seals(design: Design) {
  slabs = closed(design)
  for (end, is_sealed) in [
    (End.top, design.top == :sealed),
    (End.bottom, design.bottom == :sealed),
  ] {
    flaps = flaps_at(slabs, end)
    expect flaps.any(it => it.panel.glue is not none) == is_sealed
    for flap in flaps {
      glue = flap.panel.glue else continue
      level = flap.solid.center().y + to_mm(end.outward.y * design.thickness)
      expect not glue.is_on_reverse
      expect flaps.first_where(it => (it.solid.center().y - level).abs() < rounding) is some(cover)
        and pressed_flat(flap, glue.area.corners()).all(it => encloses(plan_of(cover), it))
    }
  }
}

test "a glued end's outer flap is pressed on all of its glue" (design: Design) {
  check_seals(design)
}

test "the ends are covered and sealed in every style, at the limits of size and thickness" {
  size = Design {
    width: each(10_000, 400_000),
    depth: each(10_000, 400_000),
    thickness: each(200, 2000),
    clearance: 0,
  }

  for design in every_style(size) {
    check_ends(design)
    check_seals(design)
  }
}

// The corners of a bottom flap that are farthest from its crease, seen from above.
fn tips_of(flap: Slab) -> List<Point> {
  pressed_flat(flap, flap.panel.outline.filter(it => it.y == flap.panel.bounds.bottom))
}

test "a snap lock's flaps catch on each other" (any_design: Design) {
  design = Design { ..any_design, bottom: :snap_lock }
  (first, last) = (slab(design, :flap(:bottom, :back)), slab(design, :flap(:bottom, :front)))
  for wall in [Wall.left, Wall.right] {
    side = slab(design, :flap(:bottom, wall))

    // Flap 2 bears on one of flap 1's ears, and its tip goes inside where flap 1 has no board.
    expect tips_of(first).any(it => encloses(plan_of(side), it))
    expect not tips_of(side).any(it => encloses(plan_of(first), it))
    expect tips_of(side).size == 2 and tips_of(side).all(it => encloses(plan_of(last), it))
  }

  // Flap 3's tongue goes through the slot, and on behind flap 1.
  expect tips_of(last).size == 2 and tips_of(last).all(it => encloses(plan_of(first), it))
}

fn hole_of(slab: Slab) -> List<Spot> {
  (slab.panel.hole else []).map(point => slab.pose.transform_point(on_sheet(point)))
}

test "a peg goes through all of a tab's hole, above the closed top" (any_design: Design) {
  design = Design { ..any_design, has_hang_tab: true }
  (back, liner) = (hole_of(slab(design, :wall(:back))), hole_of(slab(design, :tab_liner)))
  expect back.size > 8 and back.all(a => liner.any(b => (a - b).xy().length() < rounding))
  top = slab(design, :wall(:front)).solid.high.y + to_mm(design.thickness)
  expect back.all(it => it.y > top + 5.0)
}
