// Designs to start from.
import ./carton/design { Board, Design, WindowPlan }
import ./carton/geometry { mm }

pub const soap = Design { wants_window: true }

const candle = Design {
  name: "Fig Candle",
  width: 78 * mm,
  depth: 78 * mm,
  height: 92 * mm,
  board: :flute,
  thickness: Board.flute.thickness,
  bottom: :snap_lock,
}

const tea = Design {
  name: "Garden Tea",
  width: 70 * mm,
  depth: 45 * mm,
  height: 110 * mm,
  board: :sage,
  thickness: Board.sage.thickness,
  top: :sealed,
  bottom: :sealed,
  wants_window: true,
  window: WindowPlan { shape: :oval, width: 42 * mm, height: 42 * mm, up: -18 * mm },
}

pub const earrings = Design {
  name: "Little Pearls",
  width: 55 * mm,
  depth: 18 * mm,
  height: 70 * mm,
  board: :white,
  thickness: Board.white.thickness,
  has_hang_tab: true,
  wants_window: true,
  window: WindowPlan { shape: :heart, width: 34 * mm, height: 30 * mm, up: -10 * mm },
}

pub const sleeve = Design {
  name: "Shampoo Bar",
  width: 80 * mm,
  depth: 26 * mm,
  height: 55 * mm,
  clearance: 0,
  top: :open,
  bottom: :open,
  window: WindowPlan { shape: :rounded, height: 16 * mm },
}

pub const all = [
  ("Soap", soap),
  ("Candle", candle),
  ("Tea", tea),
  ("Earrings", earrings),
  ("Sleeve", sleeve),
]
