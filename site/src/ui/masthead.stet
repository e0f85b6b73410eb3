import icons { Icon }
import ../editor
import ../examples
import ../player
import ./downloads { Downloads }
import ./sharing { CopyLink }

pub view Masthead() {
  <header class="masthead">
    <h1><Icon name={icons.package_open}/>"Folding Carton Maker"</h1>
    <div class="examples" role="group" aria-label="Examples">
      <span>"Start from"</span>
      for (title, example) in examples.all key title {
        <button class="small" on.click={sharing.open(example, :example)}>{title}</button>
      }
    </div>
    <div class="tools">
      <button
        class="ghost icon"
        aria-label="Undo"
        data-tip="Undo"
        disabled={not editor.can_undo}
        on.click={editor.undo()}
      >
        <Icon name={icons.undo_2}/>
      </button>
      <button
        class="ghost icon"
        aria-label="Redo"
        data-tip="Redo"
        disabled={not editor.can_redo}
        on.click={editor.redo()}
      >
        <Icon name={icons.redo_2}/>
      </button>
      <CopyLink/>
    </div>
    <Downloads/>
  </header>
}
