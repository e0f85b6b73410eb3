// Looks through the window of the carton that fit.stet folds shut, to prove what a tuck hides.
// Nothing here is built into the page.
import ./carton { Carton }
import ./design { Design, WindowPlan }
import ./fit { Block, collide, folded, product_space, solid }
import ./parts { End, has_tuck }
import ./windows { area, fitted, is_allowed }

// How much of a tuck's height is between the window and the product. It's doubled, as in a Block.
spec fn in_the_way(design: Design, end: End) -> Int {
  if not has_tuck(design, end) { return 0 }
  (tuck, sight) = (solid(design, :tuck(end)), line_of_sight(design))
  if collide(tuck, sight) { min(tuck.top, sight.top) - max(tuck.bottom, sight.bottom) } else { 0 }
}

// The rectangle round the window, carried straight in as far as the product's space.
spec fn line_of_sight(design: Design) -> Block {
  (pane, space) = (folded(design, :wall(design.window.wall), area(design)), product_space(design))
  match design.window.wall {
    :front => Block { ..pane, back: space.front }
    :back => Block { ..pane, front: space.back }
    :left => Block { ..pane, right: space.left }
    :right => Block { ..pane, left: space.right }
  }
}

// A warning's figure is just what a tuck hides of a window that's cut.
pub proof fn a_warning_is_exact(carton: Carton, end: End) {
  spec hidden = if carton.window is :cut(_) { in_the_way(carton.design, end) } else { 0 }
  claim 2 * carton.hidden_by(end) == hidden
}

spec fn has_clear_view(plan: WindowPlan, design: Design) -> Bool {
  placed = Design { ..design, window: plan }
  is_allowed(plan, design) and in_the_way(placed, :top) == 0 and in_the_way(placed, :bottom) == 0
}

// "Make it fit" leaves nothing hidden, if the wall has a clear place for any window at all.
pub proof fn fitting_clears_the_tucks(design: Design, plan: WindowPlan) {
  require plan.wall == design.window.wall and has_clear_view(plan, design)
  claim fitted(design) is some(found) and has_clear_view(found, design)
}
