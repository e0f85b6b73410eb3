import icons { Icon }
import extra/gestures
import ../editor
import ../player
import ../preview/assembly
import ./fields { Switch }
import ./picture { Picture }

const radians_per_pixel = 0.01

pub view Preview() {
  <section class="pane" aria-labelledby="preview-title">
    <header>
      <h2 id="preview-title">"Folded up"</h2>
      <p>
        if player.folds_as_turned {
          "Drag right to fold, and left to unfold"
        } else {
          "Drag to turn it"
        }
      </p>
    </header>
    <Stage/>
    <Controls/>
  </section>
}

view Stage() {
  var pointers = gestures.Pointers.new()

  fn follow(motion: gestures.Motion) {
    player.turn(motion.dx * radians_per_pixel, motion.dy * radians_per_pixel)
  }

  <div
    id="stage"
    tabindex="0"
    role="application"
    aria-label="The folding carton. The arrow keys turn it."
    on.pointerdown={@pointers.press(event)}
    on.pointermove={if @pointers.move(event) is some(motion) { follow(motion) }}
    on.pointerup={@pointers.lift(event)}
    on.pointercancel={@pointers.cancel(event)}
    on.keydown.left.prevent={player.turn(-0.2, 0.0)}
    on.keydown.right.prevent={player.turn(0.2, 0.0)}
    on.keydown.up.prevent={player.turn(0.0, -0.2)}
    on.keydown.down.prevent={player.turn(0.0, 0.2)}
  >
    <Picture/>
    <p class="caption">{assembly.caption(editor.design, player.progress)}</p>
  </div>
}

view Controls() {
  live percent: Int = (player.progress * 100.0).round().to_int_clamped(0, 100)

  <div class="controls">
    <button on.click={if player.is_playing { player.pause() } else { player.play() }}>
      <Icon name={if player.is_playing { icons.pause } else { icons.play }}/>
      if player.is_playing { "Pause" } else { "Fold it" }
    </button>
    <input
      type="range"
      aria-label="How far it’s folded"
      min="0"
      max="100"
      value={@percent}
      on.input={player.fold_to(F64(value) / 100.0)}
    />
    <div class="option">
      <Switch
        label="Fold as I turn it"
        is_on={player.folds_as_turned}
        on.switch={player.fold_as_turned(value)}
      />
    </div>
  </div>
}
