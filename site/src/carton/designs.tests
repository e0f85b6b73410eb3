// Designs that several files' tests share.
import ./design { Design }
import ./geometry { mm }

// Its round numbers are easy to work out by hand. With 1 mm of clearance, the product needs a space
// of 62 × 32 × 92 mm.
pub const sample = Design { width: 60 * mm, depth: 30 * mm, height: 90 * mm, thickness: 1 * mm }

// The smallest carton, in the thickest board.
pub const tiny = Design {
  width: 10_000,
  depth: 10_000,
  height: 10_000,
  clearance: 0,
  thickness: 2000,
}
