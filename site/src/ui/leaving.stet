// When an entry is finished, if its field is left by pressing something else.
import browser

const text_fields = "textarea, input:not([type])"
const clickables = "button, label, [type=radio], [type=checkbox]"
const draggables = "#pattern, #stage, [type=range]"

fn field_in_use() -> HTMLElement? {
  focused = try document.active_element
  if focused.matches(text_fields) { focused.as<HTMLElement>() } else { none }
}

fn finish_entry() {
  if field_in_use() is some(field) { field.blur() }
}

pub view LeavingFields() {
  // The control that's being pressed while a field still has the focus.
  var pressed: HTMLElement? = none

  // An entry can bring a message or end one, which moves what's round it. A click only counts if
  // it ends on the control that it began on, so the field keeps the focus until the release.
  fn press(event: MouseEvent) {
    @pressed = none
    target = event.target_element else return
    if event.button != 0 or field_in_use() is none or target.matches(text_fields) { return }
    @pressed = target.closest(clickables)?.as<HTMLElement>()
    if @pressed is not none { event.prevent_default() }
  }

  // By now the browser has chosen what to click, but hasn't clicked it.
  fn release() {
    control = @pressed else return
    @pressed = none
    finish_entry()
    control.focus(focus_visible: false, prevent_scroll: true)
  }

  task listen {
    // A drag starts from what the entry has made, so this comes before the drag's own handler.
    window.on_pointerdown(
      event => if event.target_element?.closest(draggables) is not none { finish_entry() },
      capture: true,
    )

    // A tap sends these too, once the finger has lifted.
    window.on_mousedown(event => press(event), capture: true)
    window.on_mouseup(_ => release(), capture: true)
  }
}
