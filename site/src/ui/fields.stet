// The controls that the settings are made of.
import browser
import ../carton/design { TypeSize }
import ../carton/geometry { Microns, mm }
import ../editor
import ../measures { Lengths, Measure, TypeSizes }

// A length in the chosen unit. `on.set` only ever gets one that's from `least` to `most`.
pub view LengthField(
  label: Str,
  length: Microns,
  least: Microns,
  most: Microns,
  step: Microns = mm,
  takes_board_points: Bool = false,
  forgets_on_typing: Bool = false,
  on.set: Microns,
) {
  <NumberField
    label={label}
    measure={Lengths { unit: editor.unit, least, most, step, takes_board_points }}
    amount={length}
    forgets_on_typing={forgets_on_typing}
    on.set={on.set(value)}
  />
}

pub view SizeField(size: TypeSize, on.set: TypeSize) {
  <NumberField label="Size" measure={TypeSizes {}} amount={size} on.set={on.set(value)}/>
}

// An entry counts once it's finished, since "500" would otherwise pass through 50, and stay there.
view NumberField<M: Measure + Equal + Owned + Copy>(
  label: Str,
  measure: M,
  amount: Int,
  // Otherwise a refusal stays until the next entry is finished. Only Longest slit asks for this.
  // It once kept the download buttons from moving under a click, which leaving.stet now does for
  // every field. It stays because it's one of the rules in README.md.
  forgets_on_typing: Bool = false,
  on.set: Int,
) {
  var refused: Text? = none

  // The field's text came from an arrow key, so it has already counted.
  var is_stepped = false

  // A length's measure changes with the unit, and a size's never does.
  task forget_refusal {
    restart on amount, measure

    @refused = none
  }

  fn enter(typed: Str) {
    @refused = none
    if measure.read(typed) is some(entered) { on.set(entered) } else { @refused = typed.trim() }
  }

  fn nudge(event: KeyEvent, typed: Str, sign: Int) {
    stepped = measure.stepped(typed, amount, sign) else return
    event.prevent_default()
    @refused = none
    @is_stepped = true
    on.set(stepped)
    replace_entry(event, measure.number(stepped))
  }

  fn note_typing() {
    @is_stepped = false
    if forgets_on_typing { @refused = none }
  }

  <label class="length">
    {label}
    // On the field itself, this handler would put its value back at every key.
    <span class="input" on.input={note_typing()}>
      <input
        aria-label={label}
        aria-invalid={@refused is not none}
        inputmode={if measure.can_be_negative() { "text" } else { "decimal" }}
        autocomplete="off"
        value={measure.number(amount)}
        on.change={if not @is_stepped { enter(value) }}
        on.keydown.up={nudge(event, value, 1)}
        on.keydown.down={nudge(event, value, -1)}
      />
      <span class="unit">{measure.symbol()}</span>
    </span>
  </label>
  if @refused is some(typed) {
    <p class="mistake" role="alert">{measure.refusal(label, typed, amount)}</p>
  }
}

// The page only writes to a field when its value changes, and a step may end on the saved length.
fn replace_entry(event: KeyEvent, text: Str) {
  field = browser.event_of(event.handle)?.target_element?.as<HTMLInputElement>() else return
  field.value = text

  // Otherwise the browser would compare the next entry with what was there before the last one.
  field.blur()
  field.focus()
}

// Radio buttons that are drawn as tiles.
pub view Tiles<T: Equal + Owned + Copy>(
  name: HtmlName,
  label: Str,
  items: [T],
  chosen: T,
  tile: view(T),
  on.choose: T,
) {
  <div class="tiles" class.fours={items.size == 4} role="radiogroup" aria-label={label}>
    for i, item in items key i {
      <label class="tile">
        <input type="radio" name={name} checked={item == chosen} on.change={on.choose(item)}/>
        tile(item)
      </label>
    }
  </div>
}

pub view Switch(label: Str, is_on: Bool, disabled: Bool = false, on.switch: Bool) {
  <label class="switch">
    {label}
    <input
      type="checkbox"
      role="switch"
      checked={is_on}
      disabled={disabled}
      on.change={on.switch(checked)}
    />
  </label>
}
