// These fold the pattern shut as solid board, which checks the layout's allowances in another way
// than they were worked out.
import ../carton/cuts
import ../carton/markings
import ../carton/polygons { every_style }

// A thickness that's an odd number of micrometers can't be halved exactly.
const rounding = 0.002

data Slab { panel: Panel, pose: Pose<F64>, solid: Bounds<F64> }

fn closed(design: Design) -> List<Slab> {
  pattern = Pattern(design)
  found = poses(design, pattern, 1.0)
  pattern.panels.map(panel => {
    pose = found[panel.part]
    Slab { panel, pose, solid: solid(design, pose, panel.outline.map(on_sheet)) }
  })
}

fn solid(design: Design, pose: Pose<F64>, spots: [Spot]) -> Bounds<F64> {
  half = vec3(0.0, 0.0, to_mm(design.thickness) / 2.0)
  Bounds.from_points(
    spots.flat_map(spot => [spot + half, spot - half].map(it => pose.transform_point(it)))
  )
}

fn slab(design: Design, part: Part) -> Slab {
  closed(design).first_where(it => it.panel.part == part) else panic("no such part")
}

fn collide(a: Bounds<F64>, b: Bounds<F64>) -> Bool { a.expand(-rounding).intersects(b) }
fn is_near(a: Spot, b: Spot) -> Bool { (a - b).length() < rounding }

fn interlocks(design: Design, part: Part) -> Bool {
  design.bottom == :snap_lock and part is :flap(:bottom, _)
}

// A box round the whole of a sloping flap is mostly air, so its edge is followed in short
// stretches.
fn runs_into(design: Design, a: Slab, b: Slab) -> Bool {
  if not collide(a.solid, b.solid) { return false }
  if not interlocks(design, a.panel.part) { return true }
  cuts.edges_of(a.panel.outline).any(edge => {
    stops = List.filled_by(51, i => on_sheet(edge.from).mix(on_sheet(edge.to), F64(i) / 50.0))
    List.filled_by(50, i => solid(design, a.pose, stops[i..i + 2])).any(it => collide(it, b.solid))
  })
}

fn check_fit(design: Design) {
  slabs = closed(design)
  var clashes = List<(Part, Part)>()
  kept_clear = product_space(design).expand(to_mm(design.clearance))
  for i, a in slabs {
    expect not collide(a.solid, kept_clear)
    for b in slabs[..i] {
      // Two panels share the board in their bend, and a snap lock's flaps pass through each other.
      if a.panel.crease?.parent == b.panel.part { continue }
      if interlocks(design, a.panel.part) and interlocks(design, b.panel.part) { continue }
      if runs_into(design, a, b) and runs_into(design, b, a) {
        clashes.push((a.panel.part, b.panel.part))
      }
    }
  }

  expect clashes == []
}

test "closed, no board runs into other board, or into the product's space" (design: Design) {
  check_fit(design)
}

test "that holds for every style of the smallest carton, in the thickest board" {
  tiny = Design { width: 10_000, depth: 10_000, height: 10_000, clearance: 0, thickness: 2000 }
  for design in every_style(tiny) { check_fit(design) }
}

test "the seam lies flat against the inside of the right wall, where that's marked" (
  design: Design,
) {
  (seam, wall) = (slab(design, :seam), slab(design, :wall(:right)))
  expect (seam.solid.high.x - wall.solid.low.x).abs() < rounding
  expect seam.panel.glue is some(glue)
    and wall.panel.glue is some(landing)
    and posed(wall, landing.area.corners())
      .expand(to_mm(design.thickness) + rounding)
      .contains_bounds(posed(seam, glue.area.corners()))
}

fn posed(slab: Slab, points: [Point]) -> Bounds<F64> {
  Bounds.from_points(points.map(point => slab.pose.transform_point(on_sheet(point))))
}

test "the seam doesn't share the right wall's plane, as it once did" {
  design = Design { thickness: 1000 }
  gap = slab(design, :wall(:right)).solid.center().x - slab(design, :seam).solid.center().x
  expect (gap - 1.0).abs() < rounding
}

test "a tuck presses on the wall, or on the tab's liner" (any_design: Design) {
  design = Design { ..any_design, top: :tuck }
  tuck = slab(design, :tuck(:top)).solid
  gap = if design.has_hang_tab {
    tuck.low.z - slab(design, :tab_liner).solid.high.z
  } else {
    slab(design, :wall(:front)).solid.low.z - tuck.high.z
  }

  expect gap.abs() < rounding
}

test "a hang tab's two holes line up" (any_design: Design) {
  design = Design { ..any_design, has_hang_tab: true }
  holes = [slab(design, :wall(:back)), slab(design, :tab_liner)].map(
    it => posed(it, it.panel.hole else [])
  )
  expect is_near(holes[1].center() - holes[0].center(), vec3(0.0, 0.0, to_mm(design.thickness)))
}

test "the closed carton measures what the page says" (any_design: Design) {
  design = Design { ..any_design, has_hang_tab: false }
  var whole = Bounds.empty<F64>()
  for it in closed(design) { whole = whole.union(it.solid) }
  [width, depth, height] = layout.outside_size(design)
  error = vec3(to_mm(width), to_mm(height), to_mm(depth)) - whole.size()
  expect error.x.abs() < rounding and error.z.abs() < rounding

  // A sloping tongue has no bend here to stand on, which loses up to half a thickness.
  lost = if design.bottom == :snap_lock { to_mm(design.thickness) / 2.0 } else { 0.0 }
  expect -rounding < error.y < lost + rounding
}

test "each arrow points up, or back on the top, or forward on the bottom" {
  for design in every_style(Design {}) {
    for it in closed(design) {
      arrow = markings.upright(it.panel.part)
      wanted = match it.panel.part {
        :flap(:top, _) => vec3(0.0, 0.0, -1.0)
        :flap(:bottom, _) => vec3(0.0, 0.0, 1.0)
        else => vec3(0.0, 1.0, 0.0)
      }

      expect it.pose.turn.rotate(vec3(F64(arrow.x), F64(arrow.y), 0.0)).dot(wanted) > 0.99
    }
  }
}

test "a tab's liner lands just where the back is marked" (any_design: Design) {
  design = Design { ..any_design, has_hang_tab: true }
  (back, liner) = (slab(design, :wall(:back)), slab(design, :tab_liner).solid)
  marked = posed(back, back.panel.glue?.area.corners() else [])
  expect (marked.low - liner.low).xy().length() < rounding
  expect (marked.high - liner.high).xy().length() < rounding
}

test "nothing swings through the front on the way, which the lettering relies on" {
  progress = F64(each(0..=40)) / 40.0
  for design in every_style(Design {}) {
    pattern = Pattern(design)
    found = poses(design, pattern, progress)
    for panel in pattern.panels {
      expect panel.outline.all(it => found[panel.part].transform_point(on_sheet(it)).z < rounding)
    }
  }
}
