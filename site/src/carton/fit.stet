// Folds the layout shut as solid board, to prove that every fold allows for its thickness. Nothing
// here is built into the page, and it takes only the panels' rectangles from the layout.
//
// The front stays where it is on the sheet, and z goes back from the middle of its board. Lengths
// are doubled, so that half of any thickness is a whole number.
import ./design { Design, Wall }
import ./geometry { Direction, Rect }
import ./layout { bounds }
import ./markings
import ./parts { End, Part, flap_at, has_part, has_tuck, lid_wall, parent_of }

part proofs/fit

pub spec data Cuboid { left: Int, right: Int, bottom: Int, top: Int, front: Int, back: Int }

// Cuboids that only touch don't collide.
pub spec fn collide(a: Cuboid, b: Cuboid) -> Bool {
  a.left < b.right
    and b.left < a.right
    and a.bottom < b.top
    and b.bottom < a.top
    and a.front < b.back
    and b.front < a.back
}

// Where all of a part's rectangle is, once the carton is closed.
pub spec fn solid(design: Design, part: Part) -> Cuboid {
  opaque

  folded(design, part, bounds(design, part))
}

pub spec fn folded(design: Design, part: Part, rect: Rect) -> Cuboid {
  flat = Cuboid {
    left: 2 * rect.left,
    right: 2 * rect.right,
    bottom: 2 * rect.bottom,
    top: 2 * rect.top,
    front: -design.thickness,
    back: design.thickness,
  }

  match part {
    :wall(wall) => with_wall(design, wall, flat)
    :seam => with_wall(design, :back, bent(design, part, flat))
    :flap(_, wall) => with_wall(design, wall, bent(design, part, flat))
    :tuck(end) => {
      wall = lid_wall(design, end)
      with_wall(design, wall, bent(design, :flap(end, wall), bent(design, part, flat)))
    }
    :tab_liner => with_wall(design, :back, doubled_over(flat))
  }
}

// Takes a cuboid round with the wall that it's joined to.
spec fn with_wall(design: Design, wall: Wall, cuboid: Cuboid) -> Cuboid {
  match wall {
    :front => cuboid
    :left | :right => bent(design, :wall(wall), cuboid)
    :back => bent(design, :wall(:left), bent(design, :wall(:back), cuboid))
  }
}

// Turns a cuboid through a right angle, about the middle of the board at a part's crease.
spec fn bent(design: Design, part: Part, cuboid: Cuboid) -> Cuboid {
  Cuboid { left, right, bottom, top, front, back } = cuboid
  at = 2 * hinge(design, part)
  match outward(part) {
    :left => Cuboid {
      ..cuboid,
      left: at + front,
      right: at + back,
      front: at - right,
      back: at - left,
    }
    :right => Cuboid {
      ..cuboid,
      left: at - back,
      right: at - front,
      front: left - at,
      back: right - at,
    }
    :down => Cuboid {
      ..cuboid,
      bottom: at + front,
      top: at + back,
      front: at - top,
      back: at - bottom,
    }
    :up => Cuboid {
      ..cuboid,
      bottom: at - back,
      top: at - front,
      front: bottom - at,
      back: top - at,
    }
  }
}

// Board that's folded double turns about its inner surface.
spec fn doubled_over(cuboid: Cuboid) -> Cuboid {
  Cuboid { bottom, top, front, back, .. } = cuboid
  Cuboid { ..cuboid, bottom: 2 * bottom - top, top: bottom, front: back, back: 2 * back - front }
}

spec fn outward(part: Part) -> Direction {
  match part {
    :wall(:right) => :right
    :wall(_) | :seam => :left
    :flap(:top, _) | :tuck(:top) | :tab_liner => :up
    :flap(:bottom, _) | :tuck(:bottom) => :down
  }
}

spec fn hinge(design: Design, part: Part) -> Int {
  rect = bounds(design, part)
  match outward(part) {
    :left => rect.right
    :right => rect.left
    :down => rect.top
    :up => rect.bottom
  }
}

// These folds are made on the creases that the pattern has.
pub proof fn each_hinge_is_a_crease(design: Design, part: Part) {
  require has_part(design, part)
  claim if parent_of(design, part) is some(parent) {
    line = layout.shared_edge(design, part, parent)
    at = hinge(design, part)
    if outward(part) is :left | :right {
      line.left == at and line.right == at
    } else {
      line.bottom == at and line.top == at
    }
  }
}

// Two panels that share a crease are left out, since they also share the board in its bend.
pub proof fn no_board_runs_into_board(design: Design, a: Part, b: Part) {
  require has_part(design, a) and has_part(design, b)
  require a != b and parent_of(design, a) != b and parent_of(design, b) != a
  claim not collide(solid(design, a), solid(design, b))

  each_part_is_in_its_place(design, a)
  each_part_is_in_its_place(design, b)  // The next step needs both parts' places.
  places_are_apart(design, a, solid(design, a), b, solid(design, b))
}

// The product and its gap. They touch the left wall, and the front or a tuck that's behind it.
pub spec fn product_space(design: Design) -> Cuboid {
  gaps = 2 * design.clearance
  left = solid(design, :wall(:left)).right
  is_lined = any end: End { has_tuck(design, end) and lid_wall(design, end) == :back }
  front = if is_lined { 3 * design.thickness } else { design.thickness }
  Cuboid {
    left,
    right: left + 2 * (design.width + gaps),
    bottom: 0,
    top: 2 * (design.height + gaps),
    front,
    back: front + 2 * (design.depth + gaps),
  }
}

pub proof fn no_board_runs_into_the_product(design: Design, part: Part) {
  require has_part(design, part)
  claim not collide(solid(design, part), product_space(design))
}

// A carton that's far too large would pass those, so board also touches that space's other sides.
pub proof fn the_product_has_no_more_than_its_gap(design: Design) {
  spec space = product_space(design)

  // A crease is on a whole micrometer, so half of an odd thickness is rounded up.
  spec ceiling = space.top + design.thickness % 2
  spec floor = space.bottom - design.thickness % 2
  claim solid(design, :seam).left == space.right
  claim min(innermost_at_back(design, :top), innermost_at_back(design, :bottom)) == space.back
  claim if design.top != :open { solid(design, :flap(:top, :left)).bottom == ceiling }

  // A snap lock's tips take the layer of board above its flap 1.
  claim match design.bottom {
    :open => true
    :snap_lock => solid(design, :flap(:bottom, :back)).top + 2 * design.thickness == floor
    else => solid(design, :flap(:bottom, :left)).top == floor
  }
}

spec fn innermost_at_back(design: Design, end: End) -> Int {
  if has_tuck(design, end) and lid_wall(design, end) == :front {
    return solid(design, :tuck(end)).front
  }

  back_of_opening(design, end)
}

spec fn innermost_at_front(design: Design, end: End) -> Int {
  is_lined = has_tuck(design, end) and lid_wall(design, end) == :back
  solid(design, if is_lined { :tuck(end) } else { :wall(:front) }).back
}

// A flap that's far too narrow would run into nothing, but would leave a hole. So one that drops
// between two walls comes up to the innermost board on both sides.
pub proof fn a_flap_has_no_more_than_its_play(design: Design, end: End, wall: Wall) {
  require has_part(design, :flap(end, wall))

  spec flap = solid(design, :flap(end, wall))
  claim if wall.is_side() {
    is_play(flap.front - innermost_at_front(design, end))
      and is_play(innermost_at_back(design, end) - flap.back)
  }

  claim if flap_at(design, end, wall) == :lock_slot {
    is_play(flap.left - solid(design, :wall(:left)).right)
      and is_play(solid(design, :seam).left - flap.right)
  }
}

// That's 0.2 mm, doubled, and the rounding of an odd thickness.
spec fn is_play(gap: Int) -> Bool { 400 <= gap <= 401 }

// A window keeps off the glue that's marked, so the marks have to cover where the board is glued.
pub proof fn glued_panels_land_on_their_marks(design: Design) {
  spec seam = solid(design, :seam)
  claim markings.glue(design, :wall(:right)) is some(glue) and {
    mark = folded(design, :wall(:right), glue.area)
    seam.right == mark.left
      and mark.front <= seam.front
      and mark.back == solid(design, :wall(:right)).back
      and is_within_height(seam, mark)
  }

  claim if design.has_hang_tab {
    markings.glue(design, :wall(:back)) is some(glue) and {
      (liner, mark) = (solid(design, :tab_liner), folded(design, :wall(:back), glue.area))
      liner.back == mark.front
        and mark.left <= liner.left
        and liner.right <= mark.right
        and is_within_height(liner, mark)
    }
  }
}

spec fn is_within_height(inner: Cuboid, outer: Cuboid) -> Bool {
  outer.bottom <= inner.bottom and inner.top <= outer.top
}

// This places the crease between a lid and its tuck, since the tuck has to press on what it's
// behind.
pub proof fn a_tuck_lies_against_the_far_wall(design: Design, end: End) {
  require has_tuck(design, end)

  spec tuck = solid(design, :tuck(end))
  spec lid = solid(design, :flap(end, lid_wall(design, end)))
  claim if lid_wall(design, end) == :back {
    tuck.front == solid(design, :wall(:front)).back
  } else {
    tuck.back == back_of_opening(design, end)
  }

  claim lid.left <= product_space(design).left and lid.right >= product_space(design).right
}

// A sliver in the right plane would pass that, and hold nothing shut.
pub proof fn a_tuck_is_large_enough_to_hold(design: Design, end: End) {
  require has_tuck(design, end)

  spec tuck = solid(design, :tuck(end))
  spec wall = solid(design, :wall(lid_wall(design, end).opposite()))
  claim min(tuck.top, wall.top) - max(tuck.bottom, wall.bottom) >= 2 * 4500
  claim is_play(solid(design, :seam).left - tuck.right)
  claim is_play(tuck.left - solid(design, :wall(:left)).right - 2 * design.thickness)
}

spec fn back_of_opening(design: Design, end: End) -> Int {
  solid(design, if design.has_hang_tab and end == :top { :tab_liner } else { :wall(:back) }).front
}

// It only stops short at a tab's liner, which it has to swing past.
pub proof fn a_glued_end_is_covered(design: Design, end: End) {
  require if end == :top { design.top == :sealed } else { design.bottom == :sealed }

  spec cover = solid(design, :flap(end, :front))
  spec is_at_tab = design.has_hang_tab and end == :top
  spec glued = solid(design, :flap(end, if is_at_tab { :left } else { :back }))
  spec gap = back_of_opening(design, end) - cover.back
  claim has_part(design, :flap(end, :front))
  claim cover.left <= solid(design, :wall(:left)).right
  claim cover.right >= solid(design, :wall(:right)).left
  claim if is_at_tab { is_play_at_liner(design, gap) } else { gap <= 0 }
  claim if end == :top { cover.bottom == glued.top } else { cover.top == glued.bottom }
}

// That's half a thickness, doubled, or the usual play if that's less.
spec fn is_play_at_liner(design: Design, gap: Int) -> Bool {
  if design.thickness <= 400 { gap == design.thickness } else { is_play(gap) }
}
