test "lengths are shown without needless zeros" {
  expect [100_000, 62_500, 350, -1250, 0, -2].map(n => Unit.millimeters.number(n))
    == ["100", "62.5", "0.35", "-1.25", "0", "0"]
  expect Unit.inches.show_size([25_400, 63_500, 500]) == "1 × 2.5 × 0.02 in"
}

test "a length may have a comma, a fraction or a unit of its own" {
  expect Unit.millimeters.read(each("62.5", " 62,5 ", "6.25 cm", "62.5MM", "62 1/2")) == 62_500
  expect Unit.inches.read(each("2.5", "2 1/2", "5/2", "2.5\"", "63.5 mm")) == 63_500
  expect Unit.inches.read("-1 1/2") == -38_100
}

test "nonsense isn't a length" {
  expect Unit.millimeters.read(each("", "mm", "wide", "1/0", "0/0", "1 2", "--5", "NaN", "1e300"))
    is none
}

test "a fraction's sign only stands alone or after a whole number" {
  expect not Unit.inches.is_length(each("½5", "2.5½", "½½", "1/2½", "--½", "2--1/2", "2-3", "2-"))
}

test "board's points are only read where they're asked for" {
  unit = each(Unit.millimeters, Unit.inches)
  expect unit.read(each("18pt", "18 PT"), takes_board_points: true) == 457
  expect not unit.is_length("18pt")
}

test "a limit is accepted as it's shown, but nothing beyond it" {
  expect Unit.inches.read_between("0.079", 200, 2000) == 2000
  expect Unit.inches.read_between("0.08", 200, 2000) is none
  expect Unit.millimeters.read_between("9.99", 10_000, 400_000) is none
}

test "what's shown reads back to within its rounding" (unit: Unit, length: i32) {
  expect unit.read(unit.show(length)) is some(back) and (back - length).abs() <= 13
}

type Eighths = Int where 1 <= it <= 7

test "every way of writing a mixed number gives its length" (
  whole: u8,
  eighths: Eighths,
  is_negative: Bool,
) {
  sign = ["⅛", "¼", "⅜", "½", "⅝", "¾", "⅞"][eighths - 1]
  var ways: List<Text> = ["{whole}{sign}"]
  for fraction in ["{sign}", "{eighths}/8"] {
    ways += ["{whole} {fraction}", "{whole}-{fraction}"]
    if whole == 0 { ways.push(fraction) }
  }

  (minus, eighth) = if is_negative { ("-", -3175) } else { ("", 3175) }
  for way in ways {
    expect Unit.inches.read("{minus}{way}") == (Int(whole) * 8 + eighths) * eighth
    expect Unit.millimeters.read("{minus}{way} in") == Unit.inches.read("{minus}{way}")
  }
}

test "a size of type is read in half points, and isn't rounded to one" {
  expect read_half_points(each("8.5", " 8,50 ", "8½", "8 1/2 pt", "8.5PT")) == 17
  expect read_half_points(each("8.2", "8.4999", "", "pt", "8 mm", "1e99")) is none
  for size in 12..=48 { expect read_half_points(type_points(size)) == size }
}
