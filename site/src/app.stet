import icons { Icon }
import ./ui/flat_pattern { FlatPattern }
import ./ui/preview { Preview }
import ./ui/settings { Settings }

view Page() {
  <div class="app">
    <header class="masthead">
      <h1><Icon name={icons.package_open}/>"Folding Carton Maker"</h1>
    </header>
    <main>
      <Settings/>
      <FlatPattern/>
      <Preview/>
    </main>
  </div>
}
