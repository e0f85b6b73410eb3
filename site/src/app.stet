import icons { Icon }
import ./editor
import ./ui/downloads { Downloads }
import ./ui/flat_pattern { FlatPattern }
import ./ui/preview { Preview }
import ./ui/settings { Settings }

view Page() {
  <div class="app" on.keydown.escape={editor.cancel_drag()}>
    <header class="masthead">
      <h1><Icon name={icons.package_open}/>"Folding Carton Maker"</h1>
      <Downloads/>
    </header>
    <main>
      <Settings/>
      <FlatPattern/>
      <Preview/>
    </main>
  </div>
}
