// The pattern as a PDF, to print at full size.
import ../carton/dieline { Dieline, Label }
import ../carton/geometry { Point, Rect, mm }
import ../units { Unit }
import ./pdf_writer as pdf
import ./tiling { Paper, Tile, Tiling, footer, margin }

const gray = "0.35 0.35 0.35"
const small_print = 2700

pub fn write(dieline: Dieline, paper: Paper, unit: Unit) -> Text {
  pages = Tiling(dieline.sheet, paper)
  drawing = pdf.group(glue_areas(dieline) + lines(dieline) + dieline.labels.map(label_text))
  contents = pages.tiles.map(tile => {
    [framed(drawing, tile.area, pages), pdf.pen(gray)] + ruler(unit) + notes(tile, pages)
  })

  pdf.document(pages.page_width, pages.page_height, contents)
}

fn glue_areas(dieline: Dieline) -> List<Text> {
  areas = dieline.glue.flat_map(glue => [
    pdf.pen(if glue.is_on_reverse { "0.98 0.95 0.85" } else { "0.97 0.8 0.4" }),
    pdf.fill(glue.area.corners()),
  ])
  [pdf.group([pdf.clip(dieline.cuts)] + areas)]
}

fn lines(dieline: Dieline) -> List<Text> {
  var commands: List<Text> = [pdf.pen("0.12 0.44 0.82", dashes: "2 1")]
  for crease in dieline.creases { commands.push(pdf.stroke([crease.from, crease.to])) }
  commands.push(pdf.pen("0.83 0.2 0.17"))
  for cut in dieline.cuts { commands.push(pdf.stroke_ring(cut)) }
  commands.push(pdf.pen(gray))
  commands + dieline.labels.map(label => pdf.stroke(label.arrow()))
}

// Helvetica's letters are about half as wide as its size, and an "m" is twice that. That's near
// enough to center a word.
fn label_text(label: Label) -> Text {
  letters = label.text.size + label.text.bytes.count(letter => letter == 'm')
  start = Point { x: -label.size * letters * 23 / 100, y: 0 }
  pdf.group([
    pdf.transform(label.baseline(), label.upright),
    pdf.text(label.text, start, label.size),
  ])
}

// Puts one tile's part of the drawing above the footer.
fn framed(drawing: Text, area: Rect, pages: Tiling) -> Text {
  placing = if pages.is_turned {
    pdf.transform(Point { x: margin + area.top, y: margin + footer - area.left }, :left)
  } else {
    pdf.transform(Point { x: margin - area.left, y: margin + footer - area.bottom }, :up)
  }

  frame = if pages.tiles.size > 1 { pdf.stroke_ring(area.corners()) } else { "" }
  pdf.group([placing, pdf.pen(gray, width: 0.1), frame, pdf.clip([area.corners()]), drawing])
}

fn ruler(unit: Unit) -> List<Text> {
  length = if unit == :inches { 2 * unit.microns } else { 50 * mm }
  bar = Rect { left: margin, bottom: margin + 5 * mm, right: margin + length, top: margin + 8 * mm }
  advice = "At 100% scale, this is {unit.show(length)} long."
  [pdf.stroke(bar.corners()), pdf.text(advice, Point { x: margin, y: margin + mm }, small_print)]
}

fn notes(tile: Tile, pages: Tiling) -> List<Text> {
  var all: List<Text> = [
    "Seen from the printed side. Cut the solid red lines, and score the dashed blue ones.",
    "Dark shading is glue, and pale shading is glued on the other side. Arrows point upright.",
  ]
  if pages.tiles.size > 1 {
    all.push(
      "Row {tile.row}, column {tile.column}. Trim to the gray frame, and tape the pages edge to edge."
    )
  }

  List.filled_by(all.size, i => {
    pdf.text(all[i], Point { x: margin + 62 * mm, y: margin + (9 - 4 * i) * mm }, small_print)
  })
}
