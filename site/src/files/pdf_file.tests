import ../carton/carton { Carton }
import ../carton/design { Design }

const soap = Dieline(Carton(Design {}))

fn numbers_in(line: Str) -> List<F64> { line.split(' ').list().filter_map(word => word.to_float()) }

// Where the cuts on a one-page file land, as a printer would work it out: the left, the bottom,
// the width and the height, in millimeters.
fn printed_box(file: Str) -> List<Text> {
  [scale, move, ..] = file.lines().filter(it => it.ends_with(" cm")).map(it => numbers_in(it))
    else panic("no transforms")
  cut = numbers_in(file.lines().last_where(it => it.ends_with(" s")) else "")
  spots = List.filled_by(cut.size / 2, i => (cut[2 * i], cut[2 * i + 1]))
  xs = spots.map(((x, y)) => (move[0] * x + move[2] * y + move[4]) * scale[0]).sorted()
  ys = spots.map(((x, y)) => (move[1] * x + move[3] * y + move[5]) * scale[3]).sorted()
  [xs[0], ys[0], xs[xs.size - 1] - xs[0], ys[ys.size - 1] - ys[0]].map(
    it => (it / 72.0 * 25.4).to_fixed(1)
  )
}

test "the pattern prints at full size, in the middle of the page" {
  wide = Dieline(Carton(Design { width: 62_375, height: 88_500 }))
  expect printed_box(write(wide, :a3, :millimeters)) == ["44.0", "124.0", "209.0", "188.0"]
  expect printed_box(write(wide, :a4, :millimeters)) == ["11.0", "52.0", "188.0", "209.0"]
  expect write(wide, :letter, :inches).contains("/MediaBox [0 0 612.000 792.000]")
}

test "a page has each crease, arrow, glue area and name, and a ruler" {
  lines = write(soap, :a4, :inches).lines().map(it => Text(it))
  expect lines.count(it => it.ends_with(" S")) == 12 + 13 + 1
  expect lines.count(it => it.ends_with("l f")) == 2
  expect lines.count(it => it.contains("(Dust flap)")) == 4
  expect lines.has("9.000 17.000 m 9.000 14.000 l 59.800 14.000 l 59.800 17.000 l S")
  expect lines.any(it => it.contains("this is 2 in long"))
}

test "the file's index finds each object, on a pattern of several pages" {
  file = write(Dieline(Carton(Design { width: 120_000, height: 250_000 })), :a4, :millimeters)
  expect file.contains("/Count 4 ") and file.contains("(Row 2, column 2.")
  lines = file.lines()
  index = file[lines[lines.size - 2].to_int() else 0..].lines()
  expect index[0] == "xref" and index[1] == "0 12"
  for number in 1..12 {
    expect file[index[2 + number][..10].to_int() else 0..].starts_with("{number} 0 obj")
  }
}
