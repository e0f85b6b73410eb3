// Spreads a full-size pattern over sheets of paper.
import ../carton/geometry { Microns, Rect, mm }

pub table Paper | title: Str  | size: (Microns, Microns)? {
  a4            | "A4"        | (210_000, 297_000)
  letter        | "US Letter" | (215_900, 279_400)
  a3            | "A3"        | (297_000, 420_000)
  one_sheet     | "One sheet" | none
}

// Printers can't reach the edge of the paper, and the foot of each page has a ruler and a key.
pub const margin = 9 * mm
pub const footer = 16 * mm

// This keeps the outermost cuts off the frame that's printed round each tile.
const padding = 1 * mm

// `area` is the part of the pattern that one page shows. Rows and columns count from 1 at the top
// left, with the pages laid out the way that their footers read.
pub data Tile { row: Int, column: Int, area: Rect }

// If `is_turned`, the pattern lies on its side, with its top to the left of the page.
pub data Tiling { page_width: Microns, page_height: Microns, is_turned: Bool, tiles: List<Tile> }

pub fn Tiling.new(sheet: Rect, paper: Paper) -> Tiling {
  whole = sheet.grown(padding)
  (page_width, page_height) = paper.size else page_round(whole)
  (across, down) = (page_width - 2 * margin, page_height - 2 * margin - footer)
  (upright, turned) = (grid(whole, across, down), turned_grid(whole, across, down))
  is_turned = turned.size < upright.size
  Tiling { page_width, page_height, is_turned, tiles: if is_turned { turned } else { upright } }
}

// The smallest page that holds the whole pattern, and is wide enough for the footer.
fn page_round(whole: Rect) -> (Microns, Microns) {
  (max(whole.width(), 190 * mm) + 2 * margin, whole.height() + 2 * margin + footer)
}

// Tiles the pattern as it lies on its side, and turns each tile back to find its part of the sheet.
fn turned_grid(whole: Rect, width: Microns, height: Microns) -> List<Tile> {
  grid(turned_left(whole), width, height)
    .map(tile => Tile { ..tile, area: turned_right(tile.area) })
}

fn turned_left(rect: Rect) -> Rect {
  Rect { left: -rect.top, bottom: rect.left, right: -rect.bottom, top: rect.right }
}

fn turned_right(rect: Rect) -> Rect {
  Rect { left: rect.bottom, bottom: -rect.right, right: rect.top, top: -rect.left }
}

fn grid(whole: Rect, width: Microns, height: Microns) -> List<Tile> {
  (columns, rows) = (whole.width().ceil_div(width), whole.height().ceil_div(height))
  all = Rect.around(whole.center(), columns * width, rows * height)
  var tiles = List<Tile>()
  for row in 1..=rows {
    for column in 1..=columns {
      (right, bottom) = (all.left + column * width, all.top - row * height)
      tiles.push(Tile {
        row,
        column,
        area: Rect { left: right - width, bottom, right, top: bottom + height },
      })
    }
  }

  tiles
}
