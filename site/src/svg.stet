// Pieces of SVG, for the screen and for the file. They're in millimeters, with y pointing down.
import ./carton/dieline { Label }
import ./carton/geometry { Direction, Point, Rect, Segment, to_mm }
import ./wording/helvetica { Font }
import ./wording/setting { Line }

pub fn line(points: [Point]) -> Text {
  "M" + points.map(point => "{to_mm(point.x)} {to_mm(-point.y)}").join("L")
}

pub fn ring(points: [Point]) -> Text { line(points) + "Z" }
pub fn rings(all: [List<Point>]) -> Text { all.map(points => ring(points)).join("") }
pub fn segment(of: Segment) -> Text { line([of.from, of.to]) }

pub fn view_box(rect: Rect) -> Text {
  "{to_mm(rect.left)} {to_mm(-rect.top)} {to_mm(rect.width())} {to_mm(rect.height())}"
}

// Puts text that's centered on the origin where a label's words go.
pub fn placing(label: Label) -> Text { moved(label.baseline(), label.upright) }

// Puts text that starts at the origin where a line of wording goes.
pub fn line_placing(of: Line) -> Text { moved(of.start(), of.upright) }

fn moved(to: Point, upright: Direction) -> Text {
  "translate({to_mm(to.x)} {to_mm(-to.y)}) rotate({upright.degrees})"
}

pub fn weight(font: Font) -> Int {
  if font.weight == :bold { 700 } else { 400 }
}
