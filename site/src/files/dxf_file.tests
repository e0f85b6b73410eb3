import ../carton/carton { Carton }
import ../carton/design { Design }

// The values that one code has, in every entity of one kind on one layer.
fn values(file: Str, kind: Str, layer: Str, code: Str) -> List<Text> {
  var found = List<Text>(), current = ("", "")
  for pair in file.lines().chunks(2) {
    if pair[0] == "0" { current = (pair[1], "") }
    if pair[0] == "8" { current.1 = pair[1] }
    if pair[0] == code and current.0 == kind and current.1 == layer { found.push(pair[1]) }
  }

  found
}

test "a sleeve's lines are on their layers, in millimeters" {
  file = write(Dieline(Carton(Design { top: :open, bottom: :open, wants_window: true })))
  expect values(file, "VERTEX", "CREASE", "10")
    == ["97.5", "97.5", "162.5", "162.5", "65", "65", "0.5", "0.5"]
  expect values(file, "VERTEX", "CREASE", "20")[..2] == ["0", "90"]
  expect values(file, "POLYLINE", "CUT", "70") == ["1", "1"]
  expect values(file, "VERTEX", "GLUE", "10") == ["-10.5", "-10.5", "-0.5", "-0.5"]
  expect values(file, "TEXT", "UPRIGHT", "1")
    == ["Front", "Left side", "Right side", "Back", "Seam"]
  expect file.ends_with("0\nENDSEC\n0\nEOF\n")
}
