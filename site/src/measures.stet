// What a number's field measures: how it's shown, read and stepped, and why an entry is refused.
import ./carton/design { TypeSize, largest_type, smallest_type }
import ./carton/geometry { Microns }
import ./units { Unit, type_points }

pub trait Measure {
  symbol(self) -> Text uses nothing
  number(self, amount: Int) -> Text uses nothing
  can_be_negative(self) -> Bool uses nothing

  // This is none for an entry that's refused.
  read(self, typed: Str) -> Int? uses nothing

  // `kept` is the amount that still stands.
  refusal(self, label: Str, typed: Str, kept: Int) -> Text uses nothing

  // Where an arrow key goes, with a `sign` of 1 for Up or -1 for Down. It's none if it has no
  // steps.
  stepped(self, typed: Str, kept: Int, sign: Int) -> Int? uses nothing
}

// Lengths from `least` to `most`, in micrometers.
pub data Lengths {
  unit: Unit,
  least: Microns,
  most: Microns,
  step: Microns,
  takes_board_points: Bool,
}

pub Lengths is Measure {
  fn symbol(self) -> Text { @unit.symbol }
  fn number(self, amount: Microns) -> Text { @unit.number(amount) }
  fn can_be_negative(self) -> Bool { @least < 0 }

  fn read(self, typed: Str) -> Microns? {
    @unit.read_between(typed, @least, @most, takes_board_points: @takes_board_points)
  }

  fn refusal(self, label: Str, typed: Str, kept: Microns) -> Text {
    still = @unit.show(kept)
    if typed.is_empty() or @unit.is_length(typed, takes_board_points: @takes_board_points) {
      limits = "{@unit.number(@least)} to {@unit.show(@most)}"
      return outside_limits(label, typed, limits, still)
    }

    examples = if @takes_board_points { "“{still}” or “18pt”" } else { "“{still}”" }
    "{quoted(typed)} can’t be read as a length, so {label} is still {still}. Try one like {examples}."
  }

  fn stepped(self, typed: Str, kept: Microns, sign: Int) -> Microns? {
    start = @read(typed) else @unit.read(typed, takes_board_points: @takes_board_points) else kept
    by = sign * @step

    // The limits come first, since what was typed may be too large to add to.
    start.clamp(@least - by, @most - by) + by
  }
}

// Sizes of type, in half points. They're shown in points whatever the unit.
pub data TypeSizes {}

pub TypeSizes is Measure {
  fn symbol(self) -> Text { "pt" }
  fn number(self, amount: Int) -> Text { type_points(amount) }
  fn can_be_negative(self) -> Bool { false }
  fn read(self, typed: Str) -> Int? { TypeSize.of(try units.read_half_points(typed)) }

  fn refusal(self, label: Str, typed: Str, kept: Int) -> Text {
    limits = "{type_points(smallest_type)} to {type_points(largest_type)} points, in halves"
    outside_limits(label, typed, limits, type_points(kept))
  }

  fn stepped(self, typed: Str, kept: Int, sign: Int) -> Int? { none }
}

fn outside_limits(label: Str, typed: Str, limits: Str, still: Str) -> Text {
  rule = "{label} has to be from {limits}, so it’s still {still}."
  if typed.is_empty() { rule } else { "{quoted(typed)} won’t do. {rule}" }
}

fn quoted(typed: Str) -> Text { "“{typed.first_bytes(20)}”" }
