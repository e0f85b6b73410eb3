// The controls that the settings are made of.
import browser
import ../carton/design { TypeSize, largest_type, smallest_type }
import ../carton/geometry { Microns, mm }
import ../editor
import ../units { points }

// A length in the chosen unit. `on.set` only ever gets one that's from `least` to `most`. An entry
// counts once it's finished, since "500" would otherwise pass through 50, and stay there.
pub view LengthField(
  label: Str,
  length: Microns,
  least: Microns,
  most: Microns,
  step: Microns = mm,
  takes_points: Bool = false,
  // Otherwise a message stays until the next entry is finished.
  forgets_on_typing: Bool = false,
  on.set: Microns,
) {
  var mistake: Text? = none

  // The field's text came from an arrow key, so it has already counted.
  var is_stepped = false

  task forget_mistake {
    restart on length, editor.unit

    @mistake = none
  }

  fn enter(typed: Str) {
    @mistake = none
    if editor.unit.read_between(typed, least, most, takes_points: takes_points) is some(entered) {
      on.set(entered)
    } else {
      @mistake = typed.trim()
    }
  }

  fn nudge(event: KeyEvent, typed: Str, by: Microns) {
    start = editor.unit.read_between(typed, least, most, takes_points: takes_points)
      else editor.unit.read(typed, takes_points: takes_points)
      else length

    // The limits come first, since what was typed may be too large to add to.
    stepped = start.clamp(least - by, most - by) + by
    @mistake = none
    @is_stepped = true
    on.set(stepped)
    replace_entry(event, editor.unit.number(stepped))
  }

  fn note_typing() {
    @is_stepped = false
    if forgets_on_typing { @mistake = none }
  }

  <label class="length">
    {label}
    // On the field itself, this handler would put its value back at every key.
    <span class="input" on.input={note_typing()}>
      <input
        aria-label={label}
        aria-invalid={@mistake is not none}
        inputmode={if least < 0 { "text" } else { "decimal" }}
        autocomplete="off"
        value={editor.unit.number(length)}
        on.change={if not @is_stepped { enter(value) }}
        on.keydown.up.prevent={nudge(event, value, step)}
        on.keydown.down.prevent={nudge(event, value, -step)}
      />
      <span class="unit">{editor.unit.symbol}</span>
    </span>
  </label>
  if @mistake is some(mistake) {
    <p class="mistake" role="alert">
      (unit, quoted) = (editor.unit, "“{mistake.first_bytes(20)}”")
      if mistake.is_empty() or unit.is_length(mistake, takes_points: takes_points) {
        if not mistake.is_empty() { "{quoted} won’t do. " }
        "{label} has to be from {unit.number(least)} to {unit.show(most)}, "
        "so it’s still {unit.show(length)}."
      } else {
        "{quoted} can’t be read as a length, so {label} is still {unit.show(length)}. "
        "Try one like “{unit.show(length)}”"
        if takes_points { " or “18pt”." } else { "." }
      }
    </p>
  }
}

// The page only writes to a field when its value changes, and a step may end on the saved length.
fn replace_entry(event: KeyEvent, text: Str) {
  field = browser.event_of(event.handle)?.target_element?.as<HTMLInputElement>() else return
  field.value = text

  // Otherwise the browser would compare the next entry with what was there before the last one.
  field.blur()
  field.focus()
}

// A size of type, which is in points whatever the unit.
pub view SizeField(size: TypeSize, on.set: TypeSize) {
  var mistake: Text? = none

  task forget_mistake {
    restart on size

    @mistake = none
  }

  fn enter(typed: Str) {
    @mistake = none
    if read_size(typed) is some(entered) { on.set(entered) } else { @mistake = typed.trim() }
  }

  <label class="length">
    "Size"
    <span class="input">
      <input
        aria-label="Size"
        aria-invalid={@mistake is not none}
        inputmode="decimal"
        autocomplete="off"
        value={points(size)}
        on.change={enter(value)}
      />
      <span class="unit">"pt"</span>
    </span>
  </label>
  if @mistake is some(mistake) {
    <p class="mistake" role="alert">
      if not mistake.is_empty() { "“{mistake.first_bytes(20)}” won’t do. " }
      "Size has to be from {points(smallest_type)} to {points(largest_type)} points, in halves, "
      "so it’s still {points(size)}."
    </p>
  }
}

fn read_size(typed: Str) -> TypeSize? { TypeSize.of(try units.read_half_points(typed)) }

// Radio buttons that are drawn as tiles.
pub view Tiles<T: Equal + Owned + Copy>(
  name: HtmlName,
  label: Str,
  items: [T],
  chosen: T,
  tile: view(T),
  on.choose: T,
) {
  <div class="tiles" class.fours={items.size == 4} role="radiogroup" aria-label={label}>
    for i, item in items key i {
      <label class="tile">
        <input type="radio" name={name} checked={item == chosen} on.change={on.choose(item)}/>
        tile(item)
      </label>
    }
  </div>
}

pub view Switch(label: Str, is_on: Bool, disabled: Bool = false, on.switch: Bool) {
  <label class="switch">
    {label}
    <input
      type="checkbox"
      role="switch"
      checked={is_on}
      disabled={disabled}
      on.change={on.switch(checked)}
    />
  </label>
}
