// Pieces of SVG, for the screen and for the file. They're in millimeters, with y pointing down.
import ./carton/dieline { Label }
import ./carton/geometry { Direction, Microns, Point, Rect, Segment }
import ./wording/helvetica { Font }
import ./wording/setting { Line }

pub fn number(length: Microns) -> F64 { F64(length) / 1000.0 }

pub fn line(points: [Point]) -> Text {
  "M" + points.map(point => "{number(point.x)} {number(-point.y)}").join("L")
}

pub fn ring(points: [Point]) -> Text { line(points) + "Z" }
pub fn rings(all: [List<Point>]) -> Text { all.map(points => ring(points)).join("") }
pub fn segment(of: Segment) -> Text { line([of.from, of.to]) }

pub fn view_box(rect: Rect) -> Text {
  "{number(rect.left)} {number(-rect.top)} {number(rect.width())} {number(rect.height())}"
}

// Puts text that's centered on the origin where a label's words go.
pub fn placing(label: Label) -> Text { moved(label.baseline(), label.upright) }

// Puts text that starts at the origin where a line of wording goes.
pub fn line_placing(of: Line) -> Text { moved(of.start(), of.upright) }

fn moved(to: Point, upright: Direction) -> Text {
  "translate({number(to.x)} {number(-to.y)}) rotate({upright.degrees})"
}

pub fn weight(font: Font) -> Int {
  if font.weight == :bold { 700 } else { 400 }
}
