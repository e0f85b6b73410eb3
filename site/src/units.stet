// Lengths as people write and read them.
import json { Json }
import ./carton/geometry { Microns }

pub table Unit | symbol: Str | microns: Int | places: u8 {
  millimeters  | "mm"        | 1000         | 2
  inches       | "in"        | 25_400       | 3
}

pub Unit is Json

const suffixes = [("mm", 1000), ("cm", 10_000), ("in", 25_400), ("\"", 25_400)]

// Board is sold by the point, which is a thousandth of an inch.
const microns_in_a_board_point = 25.4

const signs_for_eighths = ["⅛", "¼", "⅜", "½", "⅝", "¾", "⅞"]

// A length as a bare number, with no zeros on the end.
pub fn Unit.number(self, length: Microns) -> Text {
  scale = Int(10).pow(@places)
  steps = (length.abs() * scale + @microns / 2) / @microns
  var fraction = ".{(steps % scale).zero_pad(@places)}"
  while fraction.ends_with("0") or fraction == "." { fraction.truncate(fraction.size - 1) }
  sign = if length < 0 and steps > 0 { "-" } else { "" }
  "{sign}{steps / scale}{fraction}"
}

pub fn Unit.show(self, length: Microns) -> Text { "{@number(length)} {@symbol}" }

// Shows a length that's more than nothing, even if it would be rounded to 0.
pub fn Unit.show_positive(self, length: Microns) -> Text {
  if @number(length) != "0" { return @show(length) }
  "less than 0.{Int(1).zero_pad(@places)} {@symbol}"
}

pub fn Unit.show_size(self, lengths: [Microns]) -> Text {
  "{lengths.map(length => @number(length)).join(" × ")} {@symbol}"
}

// Reads a length such as "62", "6,5", "2 1/2", "2-1/2" or "2½". A unit after the number overrides
// this one.
pub fn Unit.read(self, typed: Str, takes_board_points: Bool = false) -> Microns? {
  (try @read_microns(typed, takes_board_points)).round().to_int()
}

// This is also true of a length that's too large for `read` to return.
pub fn Unit.is_length(self, typed: Str, takes_board_points: Bool = false) -> Bool {
  @read_microns(typed, takes_board_points) is not none
}

fn Unit.read_microns(self, typed: Str, takes_board_points: Bool) -> F64? {
  text = typed.trim().lower_ascii().replace(",", ".")
  for (suffix, microns) in suffixes {
    if text.strip_suffix(suffix) is some(number) { return read_scaled(number.trim(), F64(microns)) }
  }

  if takes_board_points and text.strip_suffix("pt") is some(number) {
    return read_scaled(number.trim(), microns_in_a_board_point)
  }

  read_scaled(text, F64(@microns))
}

fn read_scaled(text: Str, microns: F64) -> F64? {
  if text.strip_prefix("-") is some(rest) and not rest.starts_with("-") {
    return -(try read_scaled(rest, microns))
  }

  (try read_number(text)) * microns
}

fn read_number(text: Str) -> F64? {
  for i, sign in signs_for_eighths {
    start = text.strip_suffix(sign) else continue
    whole = if start.is_empty() { "0" } else { start.strip_suffix("-") else start.trim() }
    return mixed_number(whole, i + 1, 8)
  }

  (start, some(denominator)) = text.cut('/') else return text.to_float()
  (whole, numerator) = match start.cut(if start.has('-') { '-' } else { ' ' }) {
    (before, some(after)) => (before, after)
    (alone, none) => ("0", alone)
  }

  mixed_number(whole, try numerator.parse_digits(10), try denominator.parse_digits(10))
}

fn mixed_number(whole: Str, numerator: Int, denominator: Int) -> F64? {
  if denominator == 0 { return none }
  F64(try whole.parse_digits(10)) + F64(numerator) / F64(denominator)
}

// Reads a length that has to be within limits. A limit is rounded when it's shown, so a length
// that's shown the same way counts as that limit.
pub fn Unit.read_between(
  self,
  typed: Str,
  least: Microns,
  most: Microns,
  takes_board_points: Bool = false,
) -> Microns? {
  length = try @read(typed, takes_board_points: takes_board_points)
  if least <= length <= most { return length }
  [least, most].first_where(limit => @read(@number(limit)) == length)
}

// A size of type, as a number of points.
pub fn type_points(half_points: Int) -> Text {
  "{half_points / 2}{if half_points % 2 == 1 { ".5" } else { "" }}"
}

// Reads a size of type such as "8", "8,5" or "8½ pt". It's none unless it's in whole half points.
pub fn read_half_points(typed: Str) -> Int? {
  halves =
    2.0 * (try read_number(typed.trim().lower_ascii().replace(",", ".").trim_suffix("pt").trim()))
  if halves == halves.round() { halves.to_int() } else { none }
}
