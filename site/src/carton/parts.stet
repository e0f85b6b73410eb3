// Which panels a design has, and which panel each one folds from.
import ./design { Design, Wall }
import ./geometry { Direction }

pub table End | title: Str | outward: Direction {
  top         | "Top"      | :up
  bottom      | "Bottom"   | :down
}

// A hang tab is the back wall made taller. Its liner folds down behind it, to double it.
pub type Part = wall(Wall) | seam | flap(End, Wall) | tuck(End) | tab_liner

// The flaps at one end lie on each other, and `layer` counts those between a flap and the product.
// A snap lock leaves layer 0 free for the tips that it pushes inside.
pub table Flap | layer: u8 {
  dust         | 0
  glued_dust   | 0
  lid          | 1
  inner_seal   | 1
  outer_seal   | 2
  single_seal  | 1
  lock_slot    | 1
  lock_side    | 2
  lock_tongue  | 3
}

// Each part comes after the one that it folds from.
pub const all_parts: List<Part> = [
  :wall(:front), :wall(:left), :wall(:right), :wall(:back), :seam,
  :flap(:top, :front), :flap(:top, :left), :flap(:top, :right), :flap(:top, :back),
  :flap(:bottom, :front), :flap(:bottom, :left), :flap(:bottom, :right), :flap(:bottom, :back),
  :tuck(:top), :tuck(:bottom), :tab_liner,
]

// Where a part is in `all_parts`.
pub spec fn position(part: Part) -> Int {
  match part {
    :wall(wall) => wall_position(wall)
    :seam => 4
    :flap(:top, wall) => 5 + wall_position(wall)
    :flap(:bottom, wall) => 9 + wall_position(wall)
    :tuck(:top) => 13
    :tuck(:bottom) => 14
    :tab_liner => 15
  }
}

spec fn wall_position(wall: Wall) -> Int {
  match wall {
    :front => 0
    :left => 1
    :right => 2
    :back => 3
  }
}

pub proof fn position_is_index(index: Int) {
  require 0 <= index < all_parts.size
  claim every part: Part { (position(part) == index) == (part == all_parts[index]) }
}

pub fn has_tuck(design: Design, end: End) -> Bool {
  match end {
    :top => design.top == :tuck
    :bottom => design.bottom is :reverse_tuck | :straight_tuck
  }
}

// The wall that a tuck lid at this end folds from. A hang tab moves the top lid to the front.
pub fn lid_wall(design: Design, end: End) -> Wall {
  top_wall: Wall = if design.has_hang_tab { :front } else { :back }
  if end == :bottom and design.bottom == :reverse_tuck { top_wall.opposite() } else { top_wall }
}

pub fn tucks_behind(design: Design, end: End, wall: Wall) -> Bool {
  has_tuck(design, end) and lid_wall(design, end).opposite() == wall
}

pub fn has_tab_at(design: Design, end: End, wall: Wall) -> Bool {
  design.has_hang_tab and end == :top and wall == :back
}

pub fn flap_at(design: Design, end: End, wall: Wall) -> Flap? {
  match end {
    :top => match design.top {
      :tuck => tuck_flap(wall, lid_wall(design, end))
      :sealed => sealed_flap(wall, design.has_hang_tab)
      :open => none
    }
    :bottom => match design.bottom {
      :reverse_tuck | :straight_tuck => tuck_flap(wall, lid_wall(design, end))
      :snap_lock => lock_flap(wall)
      :sealed => sealed_flap(wall, false)
      :open => none
    }
  }
}

fn tuck_flap(wall: Wall, lid: Wall) -> Flap? {
  if wall.is_side() { :dust } else if wall == lid { :lid } else { none }
}

// A hang tab takes the place of the inner flap, so the glue goes on the dust flaps instead.
table sealed_flap(wall: Wall, has_tab: Bool) -> Flap? {
  :front          | false => :outer_seal
  :back           | false => :inner_seal
  :left or :right | false => :dust
  :front          | true  => :single_seal
  :back           | true  => none
  :left or :right | true  => :glued_dust
}

table lock_flap(wall: Wall) -> Flap {
  :back           => :lock_slot
  :left or :right => :lock_side
  :front          => :lock_tongue
}

pub fn has_part(design: Design, part: Part) -> Bool {
  match part {
    :wall(_) | :seam => true
    :flap(end, wall) => flap_at(design, end, wall) is not none
    :tuck(end) => has_tuck(design, end)
    :tab_liner => design.has_hang_tab
  }
}

// Whether a part makes a whole face of the closed carton.
pub spec fn is_face(design: Design, part: Part) -> Bool {
  match part {
    :wall(_) => true
    :flap(end, wall) => flap_at(design, end, wall) is some(:lid | :outer_seal | :single_seal)
    else => false
  }
}

// The part that this one folds from. Only the front has none.
pub fn parent_of(design: Design, part: Part) -> Part? {
  match part {
    :wall(:front) => none
    :wall(:left) | :wall(:right) => :wall(:front)
    :wall(:back) => :wall(:left)
    :seam | :tab_liner => :wall(:back)
    :flap(_, wall) => :wall(wall)
    :tuck(end) => :flap(end, lid_wall(design, end))
  }
}
