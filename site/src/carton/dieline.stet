// A carton as lines and labels, which the screen and each kind of file draw in their own way.
import ./carton { Carton }
import ./cuts
import ./geometry { Direction, Microns, Point, Rect, Segment, mm }
import ./layout
import ./markings { Glue }
import ./names
import ./outlines
import ./parts { flap_at }
import ./pattern { Panel }
import ./perforation { SlitLimit, apart, is_slit_on, line_of }
import ./windows

part proofs/dieline

// A panel's name, under an arrow that shows which way is up. `size` is the height of its font.
pub data Label { text: Text, center: Point, size: Microns, upright: Direction }

pub data Dieline {
  sheet: Rect,
  // These stand in for the creases, once it's perforated. They're cut before any of the `cuts`.
  slits: List<Segment> = [],
  // These are closed lines. The holes come first, to be cut while the sheet still holds the piece.
  cuts: List<List<Point>>,
  creases: List<Segment>,
  glue: List<Glue>,
  labels: List<Label>,
}

pub fn Dieline.new(carton: Carton) -> Dieline {
  spec made = carton.pattern.panels
  claim every panel in made { result.sheet.contains(panel.bounds) }

  // It has the carton's creases and glue areas, and no others.
  claim every line: Segment {
    result.creases.has(line) == any panel in made { is_crease_of(panel, line) }
  }

  claim result.creases.size == made.count(panel => panel.crease is not none)
  claim every glue: Glue {
    result.glue.has(glue) == any panel in made { panel.glue == glue }
  }

  // It's ready to be perforated, however small the carton.
  claim result.slits.is_empty() and result.creases.all(perforation.can_take_slits)
  claim are_distinct(result.creases)

  // The last cut goes round the pattern, and the others are just the carton's holes.
  claim result.cuts.last() == cuts.contour(carton.pattern)
  claim every ring: List<Point> {
    result.cuts[..result.cuts.size - 1].has(ring) == carton.has_hole(ring)
  }

  // Each panel has its own arrow.
  claim result.labels.size == made.size
  claim every i in 0..made.size { result.labels[i].upright == markings.upright(made[i].part) }

  panels = carton.pattern.panels
  prove every panel in panels {
    if panel.crease is some(crease) { perforation.can_take_slits(crease.line.diagonal()) }
  } by {
    layout.creases_are_long(carton.design, panel.part)
  }

  Dieline {
    sheet: carton.pattern.sheet(),
    cuts: carton.holes() + [cuts.contour(carton.pattern)],
    creases: panels.filter_map(panel => panel.crease?.line.diagonal()),
    glue: panels.filter_map(panel => panel.glue),
    labels: panels.map(panel => label_for(carton, panel)),
  }
}

spec fn is_crease_of(panel: Panel, line: Segment) -> Bool {
  panel.crease?.line
    == Rect { left: line.from.x, bottom: line.from.y, right: line.to.x, top: line.to.y }
}

spec fn share_a_line(a: Segment, b: Segment) -> Bool {
  line_of(a).intersection(line_of(b)).is_line()
}

spec fn are_distinct(creases: [Segment]) -> Bool {
  every a in creases {
    every b in creases { a == b or not share_a_line(a, b) }
  }
}

// Whether a crease keeps 2 mm of board that no slit runs along.
spec fn is_still_joined(crease: Segment, slits: [Segment]) -> Bool {
  any kept: Segment {
    line_of(crease).contains(line_of(kept))
      and apart(kept.from, kept.to) == 2 * mm
      and every slit in slits { not share_a_line(slit, kept) }
  }
}

// The same lines, for a machine that can cut but can't score.
pub fn Dieline.perforated(self, longest: SlitLimit) -> Dieline {
  require @slits.is_empty() and @creases.all(perforation.can_take_slits)
  claim result.slits == @creases.flat_map(crease => perforation.row(crease, longest))
  claim every slit in result.slits {
    any crease in @creases { is_slit_on(crease, slit, longest) }
  }

  claim identical(result, Dieline { ..self, slits: result.slits, creases: [] })

  // No panel is cut off.
  claim if are_distinct(@creases) {
    every crease in @creases { is_still_joined(crease, result.slits) }
  }

  slits = @creases.flat_map(crease => perforation.row(crease, longest))
  prove every crease in @creases {
    if are_distinct(@creases) { is_still_joined(crease, slits) }
  } by {
    if are_distinct(@creases) { first_bridge_is_kept(@creases, longest, crease) }
  }

  Dieline { ..self, slits, creases: [] }
}

fn label_for(carton: Carton, panel: Panel) -> Label {
  claim result.upright == markings.upright(panel.part)

  label_in(carton, panel, free_board(carton, panel))
}

pub fn label_in(carton: Carton, panel: Panel, room: Rect) -> Label {
  claim result.upright == markings.upright(panel.part)

  text = names.name(carton.design, panel.part)
  upright = markings.upright(panel.part)
  (along, across) = if upright is :up | :down {
    (room.width(), room.height())
  } else {
    (room.height(), room.width())
  }

  largest = max(3 * mm, carton.pattern.sheet().width() / 45)
  size = min(largest, min(along * 3 / 2 / (text.size + 1), across * 2 / 7))
  Label { text, center: room.center(), size, upright }
}

// A part of a panel that has room for writing, away from its holes.
fn free_board(carton: Carton, panel: Panel) -> Rect {
  (design, rect) = (carton.design, panel.bounds)
  match panel.part {
    :wall(_) => {
      face = outlines.plain_face(design, panel.part)
      if carton.has_window_in(panel.part) { beside(windows.area(design), face) } else { face }
    }
    :flap(end, :left) if flap_at(design, end, :left) == :lock_side => Rect {
      ..rect,
      left: rect.center().x,
    }
    :flap(end, :right) if flap_at(design, end, :right) == :lock_side => Rect {
      ..rect,
      right: rect.center().x,
    }
    :flap(end, wall) if flap_at(design, end, wall) == :lock_slot => Rect {
      ..rect,
      bottom: rect.bottom + layout.lock_tip(design),
    }
    :tab_liner => Rect { ..rect, bottom: rect.bottom + layout.tab_height * 2 / 3 }
    else => rect
  }
}

// The roomiest of the four strips of a wall that a window leaves.
fn beside(window: Rect, face: Rect) -> Rect {
  face.strips_round(window).sorted_by(strip => -min(strip.width(), 2 * strip.height()))[0]
}

// A point near the label, in tenths of its size, as someone who's reading it would measure.
fn Label.offset(self, right: Int, up: Int) -> Point {
  Point {
    x: @center.x + (right * @upright.y + up * @upright.x) * @size / 10,
    y: @center.y + (up * @upright.y - right * @upright.x) * @size / 10,
  }
}

// The middle of the line that the text stands on.
pub fn Label.baseline(self) -> Point { @offset(0, -11) }

// The arrow, as one stroke.
pub fn Label.arrow(self) -> List<Point> {
  tip = @offset(0, 13)
  [@offset(0, 1), tip, @offset(-4, 9), tip, @offset(4, 9)]
}
