import ../carton/outlines
import ../editor
import ./fields { Switch }

pub view Extras() {
  <section>
    <h2>"Extras"</h2>
    <HangTab/>
    <ThumbNotch/>
  </section>
}

view HangTab() {
  <Switch
    label="Hanging tab"
    is_on={editor.design.has_hang_tab}
    on.switch={editor.change(it => it.has_hang_tab = value)}
  />
  if editor.design.has_hang_tab {
    <p class="hint">
      if outlines.has_room_for_euro_slot(editor.design) {
        "Two layers of board, with a euro slot."
      } else {
        "It’s too narrow for a euro slot, so the hole is round."
      }
    </p>
  }
}

view ThumbNotch() {
  live is_possible = outlines.can_have_thumb_notch(editor.design)

  <Switch
    label="Thumb notch"
    is_on={@is_possible and editor.design.wants_thumb_notch}
    disabled={not @is_possible}
    on.switch={editor.change(it => it.wants_thumb_notch = value)}
  />
  if not @is_possible {
    <p class="hint">"A notch needs a tuck lid, and no hanging tab."</p>
  }
}
