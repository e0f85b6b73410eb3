test "a label's words turn the same way as its arrow" {
  label = Label { text: "Top", center: Point { x: 0, y: 2000 }, size: 1000, upright: :right }
  expect line(label.arrow()).starts_with("M0.1 -2L1.3 -2")
  expect placing(label) == "translate(-1.1 -2) rotate(90)"
  expect placing(Label { ..label, upright: :left }) == "translate(1.1 -2) rotate(270)"
}
