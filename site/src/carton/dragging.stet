// What dragging a window on the pattern asks for.
import ./design {
  Design, Offset, Wall, WindowPlan, WindowSide, farthest_offset, longest_side, smallest_window,
}
import ./geometry { Microns, mm }
import ./layout
import ./windows

pub type Grip = body | corner

pub fn dragged(design: Design, grip: Grip, right: Microns, up: Microns) -> WindowPlan {
  plan = design.window
  match grip {
    :body => moved(design, right, up)
    // The grip is at the bottom right, and the window grows about its middle.
    :corner => WindowPlan {
      ..plan,
      width: side(plan.width + 2 * right),
      height: side(plan.height - 2 * up),
    }
  }
}

// The window goes to whichever wall its middle is over.
fn moved(design: Design, right: Microns, up: Microns) -> WindowPlan {
  x = windows.area(design).center().x + right
  wall = Wall.all.first_where(it => x < layout.face(design, it).right) else Wall.right
  across = x - windows.middle_of(design, wall).x
  WindowPlan { ..design.window, wall, across: offset(across), up: offset(design.window.up + up) }
}

fn nearest_mm(length: Microns) -> Microns { (length + mm / 2).floor_div(mm) * mm }
fn side(length: Microns) -> WindowSide { nearest_mm(length).clamp(smallest_window, longest_side) }

// A window that's nearly centered snaps to the center.
fn offset(length: Microns) -> Offset {
  if length.abs() < 2 * mm {
    0
  } else {
    nearest_mm(length).clamp(-farthest_offset, farthest_offset)
  }
}
