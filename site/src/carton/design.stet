// Everything that a person chooses. The rest of the carton is worked out from this.
import json { Json }
import ./geometry { mm }

// These two are in characters.
pub const longest_heading = 30
pub const longest_small_print = 600

// A saved heading's limit is in bytes, which leaves room for the longest one of any characters.
pub const most_heading_bytes = 120

// These two are in half points.
pub const smallest_type = 12
pub const largest_type = 48

pub const shortest_side = 10 * mm
pub const longest_side = 400 * mm
pub const thinnest_board = 200
pub const thickest_board = 2 * mm
pub const most_clearance = 5 * mm
pub const smallest_window = 5 * mm
pub const farthest_offset = 400 * mm

pub type Heading = Text where it.size <= most_heading_bytes
pub type SmallPrint = Text where it.char_count() <= longest_small_print
pub type TypeSize = Int where smallest_type <= it <= largest_type
pub type Side = Int where shortest_side <= it <= longest_side
pub type Thickness = Int where thinnest_board <= it <= thickest_board
pub type Clearance = Int where 0 <= it <= most_clearance
pub type WindowSide = Int where smallest_window <= it <= longest_side
pub type Offset = Int where -farthest_offset <= it <= farthest_offset

pub table Board | title: Str   | thickness: Thickness {
  white         | "White card" | 350
  kraft         | "Kraft"      | 500
  sage          | "Heavy card" | 700
  flute         | "E-flute"    | 1500
}

pub table Top | title: Str {
  tuck        | "Tuck lid"
  sealed      | "Glued top"
  open        | "Open top"
}

pub table Bottom | title: Str {
  reverse_tuck   | "Reverse tuck"
  straight_tuck  | "Straight tuck"
  snap_lock      | "Snap lock"
  sealed         | "Glued bottom"
  open           | "Open bottom"
}

// The walls are in their order on the sheet, from left to right.
pub table Wall | title: Str {
  back         | "Back"
  left         | "Left side"
  front        | "Front"
  right        | "Right side"
}

pub table Shape | title: Str {
  rounded       | "Rounded"
  oval          | "Oval"
  arch          | "Arch"
  heart         | "Heart"
}

// The window that was asked for, which may be refused.
pub data WindowPlan {
  wall: Wall = :front,
  shape: Shape = :arch,
  width: WindowSide = 36 * mm,
  height: WindowSide = 40 * mm,
  // These two go from the middle of the wall to the middle of the window.
  across: Offset = 0,
  up: Offset = -12 * mm,
}

pub table Face | title: Str {
  front        | "Front"
  back         | "Back"
  left         | "Left side"
  right        | "Right side"
  top          | "Top"
  bottom       | "Bottom"
}

// What was asked for on one face, which may be printed smaller, or not at all.
pub data Wording { heading: Heading = "", small_print: SmallPrint = "", size: TypeSize = 16 }

// The front has no heading here, since that's the design's name.
pub data Wordings {
  front_small_print: SmallPrint = "",
  front_size: TypeSize = 16,
  back: Wording = Wording {},
  left: Wording = Wording {},
  right: Wording = Wording {},
  top: Wording = Wording {},
  bottom: Wording = Wording {},
}

pub data Design {
  // This is the front's heading. Saved designs and links know it by this name.
  name: Heading = "Lavender Soap",
  // These three measure the product, and not the carton.
  width: Side = 62 * mm,
  depth: Side = 30 * mm,
  height: Side = 88 * mm,
  // The free space on each of the product's six sides.
  clearance: Clearance = 1 * mm,
  board: Board = :kraft,
  thickness: Thickness = 500,
  top: Top = :tuck,
  bottom: Bottom = :reverse_tuck,
  has_hang_tab: Bool = false,
  wants_thumb_notch: Bool = true,
  wants_window: Bool = false,
  window: WindowPlan = WindowPlan {},
  wordings: Wordings = Wordings {},
}

pub Design is Json

pub fn Design.wording(self, face: Face) -> Wording {
  match face {
    :front => Wording {
      heading: @name,
      small_print: @wordings.front_small_print,
      size: @wordings.front_size,
    }
    :back => @wordings.back
    :left => @wordings.left
    :right => @wordings.right
    :top => @wordings.top
    :bottom => @wordings.bottom
  }
}

pub fn Design.set_wording(edit self, face: Face, wording: Wording) {
  claim every other: Face {
    @wording(other) == if other == face { wording } else { (old self).wording(other) }
  }

  claim identical(self, Design { ..old self, name: @name, wordings: @wordings })

  match face {
    :front => {
      @name = wording.heading
      @wordings.front_small_print = wording.small_print
      @wordings.front_size = wording.size
    }
    :back => @wordings.back = wording
    :left => @wordings.left = wording
    :right => @wordings.right = wording
    :top => @wordings.top = wording
    :bottom => @wordings.bottom = wording
  }
}

pub fn Wall.is_side(self) -> Bool { self is :left | :right }

pub fn Wall.opposite(self) -> Wall {
  match self {
    :back => :front
    :front => :back
    :left => :right
    :right => :left
  }
}
