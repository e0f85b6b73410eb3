// Dragging, by the mouse or by a finger, which the page's tests share.
import test_tabs { BrowserTab, css }

pub type Pointer = mouse | finger(Int)

// Where a drag starts, in pixels from the corner of the page's main part. So it stays where it is,
// as a hand would, if what's under it moves. `scale` is how many pixels make one unit of a pull.
pub data Hold { tab: BrowserTab, pointer: Pointer, x: F64, y: F64, scale: F64 = 1.0 }

// This aims at the middle of a target, but doesn't press it yet.
pub fn aim(tab: BrowserTab, selector: Str, pointer: Pointer) -> Hold {
  (main, box) = (tab.bounding_box(css("main")), tab.bounding_box(css(selector)))
  Hold { tab, pointer, x: box.x + box.width / 2.0 - main.x, y: box.y + box.height / 2.0 - main.y }
}

pub fn Hold.press(self) {
  match @pointer {
    :mouse => {
      @pull(0.0, 0.0)
      @tab.pointer_down()
    }
    :finger(finger) => @tab.finger_down(css("main"), @x, @y, finger: finger)
  }
}

// Both are measured from the start, and not from the last pull.
pub fn Hold.pull(self, right: F64, up: F64) {
  (x, y) = (@x + right * @scale, @y - up * @scale)
  match @pointer {
    :mouse => @tab.point_at(css("main"), x, y)
    :finger(finger) => @tab.finger_move(css("main"), x, y, finger: finger)
  }
}

pub fn Hold.release(self) {
  match @pointer {
    :mouse => @tab.pointer_up()
    :finger(finger) => @tab.finger_up(finger: finger)
  }
}

pub fn Hold.drag(self, right: F64, up: F64) {
  @press()
  @pull(right, up)
  @release()
}
