import ../carton/carton { Carton }
import ../carton/design { Design, Wording }
import ../carton/geometry { Direction }
import ../examples
import ../wording/lettering { Lettering }
import ../wording/samples { french, soap_with, worded }
import ./drawings { Drawing, Words, drawing_of, with_window }
import ./printer { Mark, Page }

const soap = Dieline(Carton(Design {}))

// Where the outer cut on a one-page file lands: the left, the bottom, the width and the height, in
// millimeters.
fn printed_box(file: Str) -> List<Text> {
  [page] = printer.print(file) else panic("the file isn't one page")
  cut = page.marks.last_where(it => it.ink == :ring) else panic("the page has no cut")
  var box = Rect.between(cut.points[0], cut.points[0])
  for point in cut.points { box = box.union(Rect.between(point, point)) }
  [box.left, box.bottom, box.width(), box.height()].map(it => (F64(it) / 1000.0).to_fixed(1))
}

test "the pattern prints at full size, in the middle of the page" {
  wide = Dieline(Carton(Design { width: 62_375, height: 88_500 }))
  expect printed_box(write(wide, :a3, :millimeters)) == ["44.0", "124.0", "209.0", "188.0"]
  expect printed_box(write(wide, :a4, :millimeters)) == ["11.0", "52.0", "188.0", "209.0"]
  expect write(wide, :letter, :inches).contains("/MediaBox [0 0 612.000 792.000]")
}

test "a page has each crease, arrow, glue area and name, and a ruler" {
  lines = write(soap, :a4, :inches).lines().map(it => Text(it))
  expect lines.count(it => it.ends_with(" S")) == 12 + 13 + 1
  expect lines.count(it => it.ends_with("l f")) == 2
  expect lines.count(it => it.contains("(Dust flap)")) == 4
  expect lines.has("9.000 17.000 m 9.000 14.000 l 59.800 14.000 l 59.800 17.000 l S")
  expect lines.any(it => it.contains("this is 2 in long"))
}

test "the file's index finds each object, on a pattern of several pages" {
  file = write(Dieline(Carton(Design { width: 120_000, height: 250_000 })), :a4, :millimeters)
  expect file.contains("/Count 4 ") and file.contains("(Row 2, column 2.")
  lines = file.lines()
  index = file[lines[lines.size - 2].to_int() else 0..].lines()
  expect index[0] == "xref" and index[1] == "0 12"
  for number in 1..12 {
    expect file[index[2 + number][..10].to_int() else 0..].starts_with("{number} 0 obj")
  }
}

// Where the pattern lies on a page: a point of each that match, and the way that its top faces.
data Lie { on_page: Point, on_sheet: Point, up: Point }

// The front's arrow is found on the page, so nothing is taken from the tiling that's being checked.
fn lie_of(page: Page, dieline: Dieline) -> Lie {
  arrow = page.marks.first_where(it => it.ink == :line and not it.is_dashed)
    else panic("the page has no arrow")
  (foot, tip) = (arrow.points[0], arrow.points[1])
  up = Point { x: (tip.x - foot.x).clamp(-1, 1), y: (tip.y - foot.y).clamp(-1, 1) }
  Lie { on_page: foot, on_sheet: dieline.labels[0].arrow()[0], up }
}

// This only turns and slides, so a pattern that's mirrored or out of scale stays wrong.
fn Lie.to_sheet(self, point: Point) -> Point {
  (x, y) = @turn(point.x - @on_page.x, point.y - @on_page.y)
  Point { x: @on_sheet.x + x, y: @on_sheet.y + y }
}

fn Lie.turn(self, x: Int, y: Int) -> (Int, Int) { (x * @up.y - y * @up.x, x * @up.x + y * @up.y) }

// Reads a page by the key at its foot. That includes the marks which run on outside its frame.
fn read_page(page: Page, lie: Lie) -> Drawing {
  var seen = Drawing {}
  for mark in page.marks.filter(it => not it.clips.is_empty()) {
    points = mark.points.map(it => lie.to_sheet(it))
    (red, blue) = (mark.color[0], mark.color[2])
    match mark.ink {
      :ring if red > 2.0 * blue and not mark.is_dashed => seen.cuts.push(points)
      :line if blue > 2.0 * red and mark.is_dashed => seen.creases.push(points)
      :line if red == blue and red < 0.5 and not mark.is_dashed => seen.arrows.push(points)
      :fill if blue < 0.5 => seen.glue.push(points)
      :fill => seen.reverse_glue.push(points)
      :words(Words { text, baseline, upright }) => seen.names.push(Words {
        text,
        baseline: lie.to_sheet(baseline),
        upright: Direction.all.first_where(it => (it.x, it.y) == lie.turn(upright.x, upright.y))
          else panic("the pattern lies askew"),
      })
      else => panic("a mark isn't in the key")
    }
  }

  seen
}

// The part of a page where the pattern shows. Only glue is clipped by more, to keep it on the
// board.
fn frame_of(page: Page) -> Rect {
  drawn = page.marks.filter(it => not it.clips.is_empty())
  frame = Rect.between(drawn[0].clips[0][0], drawn[0].clips[0][2])
  cuts = drawn.filter(it => it.ink == :ring).map(it => it.points)
  for mark in drawn {
    expect goes_round(mark.clips[0], frame)
    expect mark.clips.size == 1 or (mark.ink == :fill and mark.clips[1..] == cuts)
  }

  frame
}

fn goes_round(ring: [Point], rect: Rect) -> Bool {
  start = ring.find(rect.corners()[0]) else return false
  ring[start..] + ring[..start] == rect.corners()
}

fn row_and_column(page: Page) -> (Int, Int)? {
  for mark in page.marks {
    if mark.ink is :words(words) and words.text.strip_prefix("Row ") is some(rest) {
      (row, column) = rest.cut('.').0.cut_text(", column ")
      return (try row.to_int(), try (try column).to_int())
    }
  }

  none
}

fn check_page(page: Page, dieline: Dieline) {
  expect read_page(page, lie_of(page, dieline)) == drawing_of(dieline)

  // Nothing is too near the paper's edge to print, and the footer keeps out of the pattern.
  (frame, printable) = (frame_of(page), page.paper.grown(-8 * mm))
  expect printable.contains(frame)
  for mark in page.marks.filter(it => it.clips.is_empty()) {
    expect mark.points.all(it => printable.holds(it) and not frame.grown(-1).holds(it))
  }
}

// Trims each page to its frame, and lays it in the row and column that it names, as it's read.
fn check_taping(pages: [Page], dieline: Dieline) {
  (frame, first) = (frame_of(pages[0]), lie_of(pages[0], dieline))
  var taped = frame, places = Set<(Int, Int)>()
  for page in pages {
    (row, column) = row_and_column(page) else (1, 1)
    (right, down) = ((column - 1) * frame.width(), (row - 1) * frame.height())
    shifted = Point { x: first.on_page.x - right, y: first.on_page.y + down }
    expect lie_of(page, dieline) == Lie { ..first, on_page: shifted }
    expect frame_of(page) == frame
    expect pages.size == 1 or page.marks.any(it => it.ink == :ring and goes_round(it.points, frame))
    taped = taped.union(Rect { ..frame, right: frame.right + right, bottom: frame.bottom - down })
    places.add((row, column))
  }

  expect places.size == pages.size
  expect taped.width() * taped.height() == pages.size * frame.width() * frame.height()
  corners = taped.corners().map(it => first.to_sheet(it))
  expect Rect.between(corners[0], corners[2]).grown(-1).contains(dieline.sheet)
}

fn check_print(dieline: Dieline, paper: Paper) -> List<Page> {
  pages = printer.print(write(dieline, paper, :millimeters))
  for page in pages { check_page(page, dieline) }
  check_taping(pages, dieline)
  pages
}

test "printed and taped together, the pages have all of the pattern at full size" (
  design: Design,
  paper: Paper,
) {
  _ = check_print(with_window(design), paper)
}

test "a window and a tab's two holes are cut on a pattern of four pages" {
  dieline = with_window(Design { width: 120_000, height: 250_000, has_hang_tab: true })
  expect dieline.cuts.size == 4 and check_print(dieline, :a4).size == 4
}

test "a pattern that lies on its side has its rows and columns counted as the pages are read" {
  dieline = with_window(Design { width: 200_000, height: 250_000 })
  pages = check_print(dieline, :a4)
  expect pages.size == 4 and lie_of(pages[0], dieline).up == Point { x: -1, y: 0 }
}

test "each paper has its standard size, and the ruler is as long as it says" {
  for (paper, width, height) in [
    (Paper.a4, 210_000, 297_000),
    (Paper.a3, 297_000, 420_000),
    (Paper.letter, 215_900, 279_400),
  ] {
    file = write(soap, paper, :millimeters)
    page = printer.print(file)[0]
    expect page.paper.width() == width and page.paper.height() == height
    expect page.marks.last_where(it => it.ink == :line) is some(bar)
      and bar.points[3].x - bar.points[0].x == 50_000
    expect file.contains("this is 50 mm long")
  }
}

test "the file asks not to be shrunk to fit the paper" {
  expect write(soap, :a4, :millimeters).contains("/ViewerPreferences << /PrintScaling /None >>")
}

test "a name has its label's size, and starts half its width before the middle" {
  label = Label { text: "Front", center: Point { x: 0, y: 0 }, size: 5 * mm, upright: :up }
  file = write(Dieline { ..soap, labels: [label] }, :a4, :millimeters)
  expect file.contains("/F 5.00 Tf -5.750 0.000 Td (Front)")
}

fn card_for(design: Design, paper: Paper) -> Text? {
  carton = Carton(design)
  write_card(Dieline(carton), Lettering(carton).lines(), paper, :millimeters)
}

// Turns a sheet over from left to right, and looks at a page through the card.
fn seen_through(page: Page) -> Page {
  var marks = copy page.marks
  for edit mark in marks {
    for edit point in mark.points { point.x = page.paper.width() - point.x }
    if edit mark.ink is :words(words) {
      words.baseline.x = page.paper.width() - words.baseline.x
      words.upright = drawings.facing(-words.upright.degrees)
    }
  }

  Page { ..page, marks }
}

fn check_card(design: Design, paper: Paper) {
  (dieline, wording) = (Dieline(Carton(design)), Lettering(Carton(design)).lines())
  plain = printer.print(write(dieline, paper, :millimeters))
  expect (card_for(design, paper) is none) == (plain.size > 1)
  [outside, inside] =
    printer.print(card_for(design, paper) else return) else panic("a card has two sides")
  expect outside.paper == plain[0].paper and inside.paper == outside.paper
  expect (outside.marks + inside.marks).all(it => it.type_style?.is_mirrored != true)

  // The inside has all of the pattern, with the two kinds of glue swapped.
  (through, whole) = (seen_through(inside), drawing_of(dieline))
  lie = lie_of(through, dieline)
  expect read_page(through, lie)
    == Drawing { ..whole, glue: whole.reverse_glue, reverse_glue: whole.glue }
  frame = Rect.between(inside.marks[0].clips[0][0], inside.marks[0].clips[0][2])
  expect frame == frame_of(plain[0])

  // The outside has only the wording, which is in its place on the pattern behind it.
  expect outside.marks.size == wording.size
  expect read_page(outside, lie).names
    == wording.map(it => Words { text: it.text, baseline: it.start(), upright: it.upright })
  for i, mark in outside.marks {
    (font, style) = (wording[i].font, mark.type_style else panic("that isn't text"))
    name = if font.weight == :bold { "Helvetica-Bold" } else { "Helvetica" }
    expect style.font.contains("/BaseFont /{name} /Encoding /WinAnsiEncoding")
    expect (style.size - font.size * 25_400 / 144).abs() <= 1
    expect mark.color == [0.0, 0.0, 0.0] and goes_round(mark.clips[0], frame)
  }
}

test "a card has the wording on its outside, and the pattern just behind that" (
  design: Design,
  paper: Paper,
) {
  check_card(worded(design), paper)
}

test "the same holds for the soap, which lies on its side on A4 and upright on A3" {
  check_card(worded(examples.soap), each(Paper.a4, Paper.a3))
}

test "inside the soap's card, the right side's glue is dark and the seam's is pale" {
  inside = printer.print(card_for(examples.soap, :a4) else "")[1]
  expect (inside.paper.width(), inside.paper.height()) == (210 * mm, 297 * mm)
  shades = inside.marks.filter(it => it.ink == :fill).map(it => {
    (Rect.between(it.points[0], it.points[2]).width(), it.color[2] < 0.5)
  })

  expect shades == [(90 * mm, true), (82 * mm, false)]
}

test "the inside has the ruler, and says how to turn the sheet" {
  tall = card_for(examples.soap, :a4) else ""
  expect tall.contains("this is 50 mm long") and tall.contains("Seen from the inside.")
  expect tall.contains(`turn the sheet over left to right, flipping on the long edge`)
  wide = card_for(Design { width: 200 * mm }, :one_sheet) else ""
  expect wide.contains(`turn the sheet over left to right, flipping on the short edge`)
}

test "wording is written in Windows-1252, and none of it can end its string" {
  file =
    card_for(soap_with(:back, Wording { small_print: "{french}\nsoft\u{ad}ly\\" }), :a4) else ""
  expect file.contains(`(Cr\350me & miel \05050%\051 <new> \226 4 \200) Tj`)
  expect file.contains(`(softly\134) Tj`) and file.bytes.all(it => it < 0x80)
}
