import ./carton { Carton }
import ./design { Design }
import ./dieline { Dieline }
import ./designs { tiny }
import ./polygons { every_style }

// Where each slit starts and stops, on a crease that goes up from 0.
fn ends(crease_length: Microns, longest: SlitLimit) -> List<(Microns, Microns)> {
  crease = Segment { from: Point { x: 7, y: 0 }, to: Point { x: 7, y: crease_length } }
  row(crease, longest).map(slit => (slit.from.y, slit.to.y))
}

test "slits may be just as long as the limit, and a micron more takes another" {
  expect ends(22_000, 6000) == [(0, 6000), (8000, 14_000), (16_000, 22_000)]
  expect ends(22_001, 6000) == [(0, 4000), (6000, 10_000), (12_000, 16_000), (18_000, 22_001)]
}

test "a crease that one slit could span gets two, so that its panel stays on" {
  expect ends(25_000, 25_000) == [(0, 11_500), (13_500, 25_000)]
  expect ends(7600, each(7600, 25_000)) == [(0, 2800), (4800, 7600)]
}

// This tries one count after another, and doesn't round. Its lengths are in millimeters.
fn model_row(crease_length: F64, longest: F64) -> List<(F64, F64)> {
  var count = 2
  loop {
    slit = (crease_length - 2.0 * F64(count - 1)) / F64(count)
    if slit <= longest + 1e-9 {
      return List.filled_by(count, i => (F64(i) * (slit + 2.0), F64(i) * (slit + 2.0) + slit))
    }

    count += 1
  }
}

fn distance(a: Point, b: Point) -> F64 {
  (across, up) = (geometry.to_mm(b.x - a.x), geometry.to_mm(b.y - a.y))
  (across * across + up * up).sqrt()
}

fn check_rows(design: Design, longest: SlitLimit) {
  for crease in Dieline(Carton(design)).creases {
    slits = row(crease, longest)
    model = model_row(distance(crease.from, crease.to), geometry.to_mm(longest))
    expect slits.size == model.size
    for i, slit in slits {
      expect (distance(crease.from, slit.from) - model[i].0).abs() < 0.001
      expect (distance(crease.from, slit.to) - model[i].1).abs() < 0.001
      expect geometry.Rect.between(crease.from, crease.to)
        .contains(geometry.Rect.between(slit.from, slit.to))
    }
  }
}

test "every crease's row is that of a slow model" (design: Design, longest: SlitLimit) {
  check_rows(design, longest)
}

test "that holds for every style of the smallest carton, in the thickest board" {
  longest: SlitLimit = each(2000, 25_000)
  for design in every_style(tiny) { check_rows(design, longest) }
}
