// The pattern as a PDF, to print at full size.
import ../carton/dieline { Dieline, Label }
import ../carton/geometry { Point, Rect, mm }
import ../units { Unit }
import ../wording/setting { Line }
import ./pdf_writer as pdf
import ./tiling { Paper, Tile, Tiling, footer, margin }

const black = "0 0 0"
const gray = "0.35 0.35 0.35"
const dark_glue = "0.97 0.8 0.4"
const pale_glue = "0.98 0.95 0.85"
const footer_type_size = 2700

// The side of the board that a page shows.
table Side | title: Str {
  printed  | "the printed side"
  inside   | "the inside"
}

pub fn write(dieline: Dieline, paper: Paper, unit: Unit) -> Text {
  pages = Tiling(dieline.sheet, paper)
  drawing = pattern(dieline, :printed)
  contents = pages.tiles.map(tile => {
    [framed(drawing, tile.area, pages), pdf.pen(gray)] + ruler(unit) + notes(tile, pages, :printed)
  })

  pdf.document(pages.page_width, pages.page_height, contents)
}

// Two pages, for the outside and the inside of one sheet. It's none if that can't hold the pattern.
pub fn write_card(dieline: Dieline, wording: [Line], paper: Paper, unit: Unit) -> Text? {
  pages = Tiling(dieline.sheet, paper)
  [tile] = pages.tiles else return none
  outside: List<Text> = [
    framed(pdf.group([pdf.pen(black)] + wording.map(printed)), tile.area, pages),
  ]
  behind =
    pdf.group([pdf.mirror(pages.page_width), framed(pattern(dieline, :inside), tile.area, pages)])
  inside = [behind, pdf.pen(gray)] + ruler(unit) + notes(tile, pages, :inside)
  pdf.document(pages.page_width, pages.page_height, [outside, inside], has_wording: true)
}

fn printed(line: Line) -> Text {
  pdf.group([pdf.transform(line.start(), line.upright), pdf.wording(line.text, line.font)])
}

fn pattern(dieline: Dieline, side: Side) -> Text {
  pdf.group(
    glue_areas(dieline, side)
      + lines(dieline)
      + dieline.labels.map(label => label_text(label, side))
  )
}

fn glue_areas(dieline: Dieline, side: Side) -> List<Text> {
  areas = dieline.glue.flat_map(glue => [
    pdf.pen(if glue.is_on_reverse == (side == :printed) { pale_glue } else { dark_glue }),
    pdf.fill(glue.area.corners()),
  ])
  [pdf.group([pdf.clip(dieline.cuts)] + areas)]
}

fn lines(dieline: Dieline) -> List<Text> {
  var commands: List<Text> = [pdf.pen("0.12 0.44 0.82", dashes: "2 1")]
  for crease in dieline.creases { commands.push(pdf.stroke([crease.from, crease.to])) }
  commands.push(pdf.pen("0.83 0.2 0.17"))
  for cut in dieline.cuts { commands.push(pdf.stroke_ring(cut)) }
  commands.push(pdf.pen(gray))
  commands + dieline.labels.map(label => pdf.stroke(label.arrow()))
}

// Helvetica's letters are about half as wide as its size, and an "m" is twice that. This guess is
// older than the true widths in helvetica.stet. Those would shift the names a little in every PDF,
// and a design's PDFs are meant to stay the same, byte for byte. A name only has to look centered,
// since no cut or wording is placed by it.
fn label_text(label: Label, side: Side) -> Text {
  letters = label.text.size + label.text.bytes.count(letter => letter == 'm')
  start = Point { x: -label.size * letters * 23 / 100, y: 0 }
  var placing: List<Text> = [pdf.transform(label.baseline(), label.upright)]

  // All of the inside is mirrored, so a name is mirrored back.
  if side == :inside { placing.push(pdf.mirror(0)) }
  pdf.group(placing + [pdf.text(label.text, start, label.size)])
}

// Puts one tile's part of the drawing above the footer.
fn framed(drawing: Text, area: Rect, pages: Tiling) -> Text {
  placing = if pages.is_turned {
    pdf.transform(Point { x: margin + area.top, y: margin + footer - area.left }, :left)
  } else {
    pdf.transform(Point { x: margin - area.left, y: margin + footer - area.bottom }, :up)
  }

  frame = if pages.tiles.size > 1 { pdf.stroke_ring(area.corners()) } else { "" }
  pdf.group([placing, pdf.pen(gray, width: 0.1), frame, pdf.clip([area.corners()]), drawing])
}

fn ruler(unit: Unit) -> List<Text> {
  length = if unit == :inches { 2 * unit.microns } else { 50 * mm }
  bar = Rect { left: margin, bottom: margin + 5 * mm, right: margin + length, top: margin + 8 * mm }
  advice = "At 100% scale, this is {unit.show(length)} long."
  [
    pdf.stroke(bar.corners()),
    pdf.text(advice, Point { x: margin, y: margin + mm }, footer_type_size),
  ]
}

fn notes(tile: Tile, pages: Tiling, side: Side) -> List<Text> {
  var all: List<Text> = [
    "Seen from {side.title}. Cut the solid red lines, and score the dashed blue ones.",
    "Dark shading is glue, and pale shading is glued on the other side. Arrows point upright.",
  ]
  if pages.tiles.size > 1 {
    all.push(
      "Row {tile.row}, column {tile.column}. Trim to the gray frame, and tape the pages edge to edge."
    )
  }

  if side == :inside {
    edge = if pages.page_width <= pages.page_height { "long" } else { "short" }
    all.push(
      "Print page 1, turn the sheet over left to right, flipping on the {edge} edge, and print this page."
    )
  }

  List.filled_by(all.size, i => {
    pdf.text(all[i], Point { x: margin + 62 * mm, y: margin + (9 - 4 * i) * mm }, footer_type_size)
  })
}
