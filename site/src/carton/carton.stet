// A design together with its pattern, and what became of its window. Every picture and every file
// is drawn from one of these.
import ./design { Design }
import ./geometry { Point }
import ./pattern { Panel, Pattern }
import ./windows { Refusal, area, is_clear, is_in, margin }

pub type WindowState = unwanted | cut(outline: List<Point>) | refused(Refusal)

pub type Carton {
  pub readonly design: Design,
  pub readonly pattern: Pattern,
  pub readonly window: WindowState,
}
  // So all that's proved of the layout holds for the panels that are handed out.
  claim @pattern.is_for(@design)
  claim (@window is :unwanted) == (not @design.wants_window)
  // A window that's cut keeps its margin from every crease, every glue area and its wall's edges.
  claim if @window is :cut(outline) {
    is_clear(area(@design).grown(margin), @design, @pattern)
      and every point in outline { area(@design).holds(point) }
  }
  // A window is only refused for something that's really in its way.
  claim if @window is :refused(why) {
    is_in(
      why.obstacle,
      area(@design).grown(if why.crosses { 0 } else { margin }),
      @design,
      @pattern,
    )
  }

pub fn Carton.new(design: Design) -> Carton {
  claim result.design == design
  claim never panics
  claim terminates

  pattern = Pattern(design)
  window = window_for(design, pattern)
  Carton { design, pattern, window }
}

fn window_for(design: Design, pattern: Pattern) -> WindowState {
  if not design.wants_window { return :unwanted }
  if windows.refusal(design, pattern) is some(why) { return :refused(why) }
  :cut(windows.outline(design.window.shape, area(design)))
}

pub fn Carton.holes_in(self, panel: Panel) -> List<List<Point>> {
  var holes = List<List<Point>>()
  if panel.hole is some(hole) { holes.push(hole) }
  if @window is :cut(outline) and panel.part == :wall(@design.window.wall) { holes.push(outline) }
  holes
}

// The harm to avoid is a knife that cuts through a fold, or through board that holds glue.
pub proof fn a_window_never_cuts_a_joint(carton: Carton, knife: Point) {
  require carton.window is :cut(_) and area(carton.design).holds(knife)
  claim every panel in carton.pattern.panels {
    panel.crease?.line.holds(knife) != true and panel.glue?.area.holds(knife) != true
  }
}
