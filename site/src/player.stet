// How far the preview is folded, and where it's seen from.
import math { pi, tau }
import ./editor
import ./preview/assembly
import ./preview/camera { Camera }

pub var progress = 1.0
pub var camera = Camera {}
pub var is_playing = false
pub var folds_as_turned = false

// The carton turns by itself as it folds, until someone takes hold of it.
var is_touring = false

task opening_show { replay() }

task advance {
  run while @is_playing

  var last_frame = await Window.next_frame()
  while @progress < 1.0 or (@is_touring and not @camera.is_near(Camera {})) {
    now = await Window.next_frame()

    // A hidden tab gets no frames, and shouldn't miss the folding.
    seconds = min(now - last_frame, 250.0) / 1000.0
    last_frame = now
    @progress = min(1.0, @progress + seconds / assembly.total_seconds(editor.design))
    if @is_touring {
      @camera = @camera.toward(tour_stop(), 1.0 - (-3.0 * seconds).exp())
    }
  }

  @is_playing = false
}

// The tour goes once round the carton, and dips to watch the bottom being closed.
fn tour_stop() -> Camera {
  is_below = assembly.step_at(editor.design, @progress) is :flaps(:bottom, _)
  Camera {}.turned(tau * assembly.eased(@progress), if is_below { -0.9 } else { 0.0 })
}

pub fn play() {
  if @progress >= 1.0 { @progress = 0.0 }
  @is_playing = true
  @is_touring = true
}

// Shows off a new carton from the start, unless the person has asked for less motion.
pub fn replay() {
  fold_to(1.0)
  if not Window.matches_media("(prefers-reduced-motion: reduce)") { play() }
}

pub fn pause() { @is_playing = false }

pub fn fold_to(fraction: F64) {
  pause()
  @progress = fraction.clamp(0.0, 1.0)
}

pub fn turn(across: F64, down: F64) {
  @is_touring = false
  @camera = @camera.turned(across, down)
  if @folds_as_turned { fold_to(@progress + across / pi) }
}

// A closed carton is laid flat first, so that there's something to fold.
pub fn fold_as_turned(is_on: Bool) {
  @folds_as_turned = is_on
  if is_on {
    fold_to(if @progress >= 1.0 { 0.0 } else { @progress })
  }
}
