// Looks through the window of the carton that fit.stet folds shut, to prove what a tuck hides.
// Nothing here is built into the page.
import ./carton { Carton }
import ./design { Design, WindowPlan }
import ./fit { Cuboid, collide, folded, product_space, solid }
import ./layout
import ./make_it_fit { has_place, is_allowed }
import ./parts { End, has_tuck }
import ./windows { area }

// How much of a tuck's height is between the window and the product. It's doubled, as in a Cuboid.
spec fn in_the_way(design: Design, end: End) -> Int {
  if not has_tuck(design, end) { return 0 }
  (tuck, sight) = (solid(design, :tuck(end)), line_of_sight(design))
  if collide(tuck, sight) { min(tuck.top, sight.top) - max(tuck.bottom, sight.bottom) } else { 0 }
}

// The rectangle round the window, carried straight in as far as the product's space.
spec fn line_of_sight(design: Design) -> Cuboid {
  (pane, space) = (folded(design, :wall(design.window.wall), area(design)), product_space(design))
  match design.window.wall {
    :front => Cuboid { ..pane, back: space.front }
    :back => Cuboid { ..pane, front: space.back }
    :left => Cuboid { ..pane, right: space.left }
    :right => Cuboid { ..pane, left: space.right }
  }
}

// A warning's figure is just what a tuck hides of a window that's cut.
pub proof fn a_warning_is_exact(carton: Carton, end: End) {
  spec hidden = if carton.window is :cut(_) { in_the_way(carton.design, end) } else { 0 }
  claim 2 * carton.hidden_by(end) == hidden
}

spec fn has_clear_view(plan: WindowPlan, design: Design) -> Bool {
  placed = Design { ..design, window: plan }
  is_allowed(plan, design) and in_the_way(placed, :top) == 0 and in_the_way(placed, :bottom) == 0
}

// If the wall has a clear place for any window at all, "Make it fit" leaves nothing hidden. If that
// place is large enough, the window keeps its size.
pub proof fn fitting_clears_the_tucks(carton: Carton, plan: WindowPlan) {
  spec asked = carton.design.window

  require plan.wall == asked.wall and has_clear_view(plan, carton.design)

  claim carton.fitted_window() is some(found)
    and has_clear_view(found, carton.design)
    and if (plan.width, plan.height) == (asked.width, asked.height) {
      (found.width, found.height) == (asked.width, asked.height)
    }

  clear_places_have_clear_views(plan, carton.design)
  if carton.fitted_window() is some(found) { clear_places_have_clear_views(found, carton.design) }
}

// A warning never offers a window that would be hidden too.
pub proof fn a_warning_only_offers_a_clear_window(carton: Carton) {
  require carton.window is :cut(_)
  claim if carton.fitted_window() is some(found) { has_clear_view(found, carton.design) }

  if carton.fitted_window() is some(found) { clear_places_have_clear_views(found, carton.design) }
}

// Fitting looks at the flat sheet, so this shows that it agrees with the closed carton.
proof fn clear_places_have_clear_views(plan: WindowPlan, design: Design) {
  require plan.wall == design.window.wall
  claim has_place(plan, design, :avoided) == has_clear_view(plan, design)

  if is_allowed(plan, design) {
    a_tuck_hides_what_is_over_it(Design { ..design, window: plan }, :top)
    a_tuck_hides_what_is_over_it(Design { ..design, window: plan }, :bottom)  // Both ends count.
  }
}

proof fn a_tuck_hides_what_is_over_it(design: Design, end: End) {
  require layout.face(design, design.window.wall).contains(area(design).grown(windows.margin))

  spec is_over = layout.over_tuck(design, end, design.window.wall)?.overlaps(area(design)) == true
  claim (in_the_way(design, end) != 0) == is_over
}
