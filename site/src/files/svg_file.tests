import ../carton/carton { Carton }
import ../carton/design { Design }

fn group(file: Str, id: Str) -> Text {
  file.lines().first_where(it => it.contains("id=\"{id}\"")) else ""
}

test "a unit of the drawing is a millimeter, and each kind of mark has its group" {
  file = write(Dieline(Carton(Design { wants_window: true })))
  expect file.contains(`width="218.25mm" height="197.5mm" viewBox="-16.5 -143.75 218.25 197.5"`)
  paths =
    ["cuts", "creases", "upright"].map(id => group(file, id).split_text("<path").list().size - 1)
  expect paths == [2, 12, 13]
  expect group(file, "creases").contains("M65 0.25L65 -90.25")
  expect group(file, "glue").contains("M-10.5 -86L-10.5 -4L-0.5 -4L-0.5 -86Z")
  expect group(file, "glue-on-reverse").contains("M184.75 -90L184.75 0L196.75 0L196.75 -90Z")
  expect group(file, "upright").contains(`rotate(180)" font-size="4.627">Top<`)
}
