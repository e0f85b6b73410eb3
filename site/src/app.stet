import widgets/shortcuts { Command }
import widgets/toasts { ToastList }
import widgets/tooltips { Tooltips }
import ./editor
import ./ui/flat_pattern { FlatPattern }
import ./ui/leaving { LeavingFields }
import ./ui/masthead { Masthead }
import ./ui/preview { Preview }
import ./ui/settings { Settings }
import ./ui/sharing { ReplaceQuestion }

type Action = undo | redo | cancel_drag

const commands = [
  Command { id: Action.undo, label: "Undo", keys: "mod+z" },
  Command { id: Action.redo, label: "Redo", keys: "mod+shift+z" },
  Command { id: Action.cancel_drag, label: "Put the window back", keys: "escape" },
]

fn run(chosen: Action) {
  match chosen {
    :undo => editor.undo()
    :redo => editor.redo()
    :cancel_drag => editor.cancel_drag()
  }
}

view Page() {
  var listener = shortcuts.Listener()

  <div class="app" on.keydown={if @listener.press(event, commands) is some(chosen) { run(chosen) }}>
    <Masthead/>
    <main>
      <Settings/>
      <FlatPattern/>
      <Preview/>
    </main>
    <ReplaceQuestion/>
    <LeavingFields/>
    <Tooltips/>
    <ToastList/>
  </div>
}
