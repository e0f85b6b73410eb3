// A design together with its pattern, and what became of its window. Every picture and every file
// is drawn from one of these.
import ./curves { fills }
import ./design { Design, WindowPlan }
import ./geometry { Microns, Point, Rect }
import ./layout
import ./make_it_fit { fitted, nearest }
import ./outlines
import ./parts { End, Part }
import ./pattern { Panel, Pattern }
import ./window_shapes
import ./windows { Refusal, area, is_clear, is_in, margin, misses_joints }

pub type WindowState = unwanted | cut(outline: List<Point>) | refused(Refusal)

pub type Carton {
  pub readonly design: Design,
  pub readonly pattern: Pattern,
  pub readonly window: WindowState,
}
  // So all that's proved of the layout holds for the panels that are handed out.
  claim @pattern.is_for(@design)
  claim (@window is :unwanted) == (not @design.wants_window)
  // A window that's cut keeps its margin from every crease, every glue area and its wall's edges.
  claim if @window is :cut(outline) {
    is_clear(area(@design).grown(margin), @design, @pattern)
      and every point in outline { area(@design).holds(point) }
  }
  // It has the shape and the size that were asked for.
  claim if @window is :cut(outline) {
    outline == window_shapes.outline(@design.window.shape, area(@design))
      and fills(outline, area(@design))
  }
  // A refusal only says that a window comes near something if it crosses nothing at all.
  claim if @window is :refused(why) { why.crosses != is_clear(area(@design), @design, @pattern) }
  // One that would cross a crease or a glue area gets that as its reason, and not a lesser one.
  claim if @window is :refused(why) and why.obstacle is :edge | :off_wall | :thumb_notch {
    misses_joints(area(@design), @pattern)
  }
  // A window is only refused for something that's really in its way.
  claim if @window is :refused(why) {
    is_in(
      why.obstacle,
      area(@design).grown(if why.crosses { 0 } else { margin }),
      @design,
      @pattern,
    )
  }

pub fn Carton.new(design: Design) -> Carton {
  claim result.design == design
  claim never panics
  claim terminates

  pattern = Pattern(design)
  window = window_for(design, pattern)
  Carton { design, pattern, window }
}

fn window_for(design: Design, pattern: Pattern) -> WindowState {
  if not design.wants_window { return :unwanted }
  if windows.refusal(design, pattern) is some(why) { return :refused(why) }
  :cut(window_shapes.outline(design.window.shape, area(design)))
}

pub fn Carton.has_window_in(self, part: Part) -> Bool {
  @window is :cut(_) and part == :wall(@design.window.wall)
}

// How much of the window's height is hidden by the tuck at one end.
pub fn Carton.hidden_by(self, end: End) -> Microns {
  claim never panics

  if @window is not :cut(_) { return 0 }
  tuck = layout.over_tuck(@design, end, @design.window.wall) else return 0
  if tuck.overlaps(area(@design)) { tuck.intersection(area(@design)).height() } else { 0 }
}

// The window that "Make it fit" offers. One that's already cut is only changed for a clear one.
pub fn Carton.fitted_window(self) -> WindowPlan? {
  claim never panics

  // So all that's proved of `fitted` holds for the button.
  claim result == fitted(@design) or (result is none and @window is :cut(_))

  if @window is :cut(_) { nearest(@design, :avoided) } else { fitted(@design) }
}

pub spec fn Carton.has_hole(self, ring: List<Point>) -> Bool {
  @window == :cut(ring) or any panel in @pattern.panels { panel.hole == ring }
}

pub fn Carton.holes(self) -> List<List<Point>> {
  claim every ring: List<Point> { result.has(ring) == @has_hole(ring) }

  prove parts.has_part(@design, :wall(@design.window.wall))
  prove @pattern.panels.any(it => it.part == :wall(@design.window.wall))
  @pattern.panels.flat_map(panel => @holes_in(panel))
}

pub fn Carton.holes_in(self, panel: Panel) -> List<List<Point>> {
  spec has_window = panel.part == :wall(@design.window.wall)
  claim every ring: List<Point> {
    result.has(ring) == (panel.hole == ring or (has_window and @window == :cut(ring)))
  }

  var holes = List<List<Point>>()
  if panel.hole is some(hole) { holes.push(hole) }
  if @window is :cut(outline) and panel.part == :wall(@design.window.wall) { holes.push(outline) }
  holes
}

// The harm to avoid is a knife that cuts through a fold, or through board that holds glue.
pub proof fn a_window_never_cuts_a_joint(carton: Carton, knife: Point) {
  require carton.window is :cut(_) and area(carton.design).holds(knife)
  claim every panel in carton.pattern.panels {
    panel.crease?.line.holds(knife) != true and panel.glue?.area.holds(knife) != true
  }
}

// This takes neither the margin nor the test for overlap from the code that it judges.
pub proof fn a_window_keeps_its_distance(carton: Carton, knife: Point, spot: Point) {
  require carton.window is :cut(_) and area(carton.design).holds(knife)
  require (spot.x - knife.x).abs() < 4000 and (spot.y - knife.y).abs() < 4000

  spec wall = carton.design.window.wall
  claim layout.face(carton.design, wall).holds(spot)
  claim outlines.thumb_notch(carton.design, wall)?.holds(spot) != true
  claim every panel in carton.pattern.panels {
    panel.crease?.line.holds(spot) != true and panel.glue?.area.holds(spot) != true
  }
}

// Code that refused every window would pass those, so this limits the margin from the other side.
pub proof fn a_window_with_room_is_cut(carton: Carton, frame: Rect) {
  spec rect = area(carton.design)

  require frame.left == rect.left - 4000 and frame.right == rect.right + 4000
  require frame.bottom == rect.bottom - 4000 and frame.top == rect.top + 4000

  claim if is_clear(frame, carton.design, carton.pattern) { carton.window is not :refused(_) }
}

// "Make it fit" gives a window that's cut, and is only withheld if the wall allows none at all.
pub proof fn fitting_keeps_its_word(before: Design, after: Carton) {
  spec plan = after.design.window

  require before.wants_window and plan.wall == before.window.wall
  require after.design == Design { ..before, window: plan }

  claim if fitted(before) == plan { after.window is :cut(_) }
  claim if fitted(before) is none { after.window is :refused(_) }

  make_it_fit.free_is_clear(area(after.design).grown(margin), after.design, after.pattern)
}

pub proof fn wording_changes_no_panel_or_window(a: Carton, b: Carton) {
  require b.design == Design { ..a.design, name: b.design.name, wordings: b.design.wordings }
  claim has_panels_of(a, b) and has_panels_of(b, a)
  claim if a.window is :cut(_) or b.window is :cut(_) { a.window == b.window }

  wording_changes_no_panel(a, b)  // Each carton has the other's panels.
  wording_changes_no_panel(b, a)
}

spec fn has_panels_of(a: Carton, b: Carton) -> Bool {
  every panel in b.pattern.panels {
    any other in a.pattern.panels { are_alike(panel, other) }
  }
}

spec fn are_alike(a: Panel, b: Panel) -> Bool {
  a.part == b.part and a.bounds == b.bounds and a.crease == b.crease and a.glue == b.glue
}

proof fn wording_changes_no_panel(a: Carton, b: Carton) {
  require b.design == Design { ..a.design, name: b.design.name, wordings: b.design.wordings }
  claim has_panels_of(a, b)

  prove every panel in b.pattern.panels {
    any other in a.pattern.panels { are_alike(panel, other) }
  } by {
    prove a.pattern.panels.any(it => it.part == panel.part)
  }
}
