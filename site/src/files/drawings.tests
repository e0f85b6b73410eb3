// What someone sees of a pattern, whichever file it's in. Each format's tests read one of these
// back, and compare it with the dieline that the file was written from.
import ../carton/carton { Carton }
import ../carton/design { Design }
import ../carton/dieline { Dieline }
import ../carton/geometry { Direction, Point }
import ../carton/make_it_fit { fitted }

pub data Words { text: Text, baseline: Point, upright: Direction }

pub data Drawing {
  slits: List<List<Point>> = [],
  cuts: List<List<Point>> = [],
  creases: List<List<Point>> = [],
  glue: List<List<Point>> = [],
  reverse_glue: List<List<Point>> = [],
  arrows: List<List<Point>> = [],
  names: List<Words> = [],
}

pub fn drawing_of(dieline: Dieline) -> Drawing {
  Drawing {
    slits: dieline.slits.map(it => [it.from, it.to].list()),
    cuts: dieline.cuts,
    creases: dieline.creases.map(it => [it.from, it.to].list()),
    glue: dieline.glue.filter(it => not it.is_on_reverse).map(it => it.area.corners()),
    reverse_glue: dieline.glue.filter(it => it.is_on_reverse).map(it => it.area.corners()),
    arrows: dieline.labels.map(it => it.arrow()),
    names: dieline.labels.map(it => Words {
      text: it.text,
      baseline: it.baseline(),
      upright: it.upright,
    }),
  }
}

// A generated design's window is nearly always refused, so this gives it one that's cut.
pub fn with_window(design: Design) -> Dieline {
  window = fitted(design) else design.window
  Dieline(Carton(Design { ..design, wants_window: true, window }))
}

pub fn read_mm(number: Str) -> Int {
  ((number.to_float() else panic("that isn't a number")) * 1000.0).round().to_int()
    else panic("a length isn't finite")
}

// The way that the top of some text faces, once it's turned this far clockwise.
pub fn facing(degrees: Int) -> Direction {
  match degrees.floor_mod(360) {
    0 => :up
    90 => :right
    180 => :down
    270 => :left
    else => panic("the text is askew")
  }
}
