// Where the carton is seen from.
import math { pi, tau }
import vectors { vec3 }
import ./folding { Spot }

// The angles are in radians. More `turn` shows more of the left side, and more `tilt` of the top.
pub data Camera { turn: F64 = -0.55, tilt: F64 = 0.38 }

pub fn Camera.turned(self, across: F64, down: F64) -> Camera {
  Camera { turn: @turn + across, tilt: (@tilt + down).clamp(-pi / 2.0, pi / 2.0) }
}

// Goes a share of the way to another camera, by the shorter way round.
pub fn Camera.toward(self, goal: Camera, share: F64) -> Camera {
  ahead = goal.turn - @turn
  @turned((ahead - tau * (ahead / tau).round()) * share, (goal.tilt - @tilt) * share)
}

pub fn Camera.is_near(self, other: Camera) -> Bool {
  goal = @toward(other, 1.0)
  (goal.turn - @turn).hypot(goal.tilt - @tilt) < 0.01
}

// A direction as this camera sees it, where x is to the right, y is up and z is toward the eye.
pub fn Camera.sees(self, way: Spot) -> Spot {
  x = way.x * @turn.cos() + way.z * @turn.sin()
  z = way.z * @turn.cos() - way.x * @turn.sin()
  vec3(x, way.y * @tilt.cos() - z * @tilt.sin(), way.y * @tilt.sin() + z * @tilt.cos())
}
