import ../carton/design {
  Board, longest_side, most_clearance, shortest_side, thickest_board, thinnest_board,
}
import ../editor
import ../units { Unit }
import ./closures { Closures }
import ./extras { Extras }
import ./fields { LengthField, Tiles }
import ./window_settings { WindowSettings }
import ./wording_settings { HeadingField, WordingSettings }

pub view Settings() {
  <aside class="settings" aria-label="Settings">
    <Product/>
    <WordingSettings/>
    <Boards/>
    <Closures/>
    <Extras/>
    <WindowSettings/>
  </aside>
}

view Product() {
  <section>
    <header>
      <h2>"Your product"</h2>
      <div class="segmented" role="group" aria-label="Units">
        for unit in Unit.all {
          <button class="small" aria-pressed={unit == editor.unit} on.click={editor.use_unit(unit)}>
            {unit.symbol}
          </button>
        }
      </div>
    </header>
    <HeadingField face={:front} aria-label="Product name" placeholder="A name for the front"/>
    <div class="fields three">
      <SideField
        label="Width"
        length={editor.design.width}
        on.set={editor.change(it => it.width = value)}
      />
      <SideField
        label="Depth"
        length={editor.design.depth}
        on.set={editor.change(it => it.depth = value)}
      />
      <SideField
        label="Height"
        length={editor.design.height}
        on.set={editor.change(it => it.height = value)}
      />
    </div>
    <p class="hint">"Measure the product itself, as it will stand."</p>
  </section>
}

view SideField(label: Str, length: Int, on.set: Int) {
  <LengthField
    label={label}
    length={length}
    least={shortest_side}
    most={longest_side}
    on.set={on.set(value)}
  />
}

view Boards() {
  fn choose(board: Board) {
    editor.change(it => {
      it.board = board
      it.thickness = board.thickness
    })
  }

  <section>
    <h2>"Board"</h2>
    <Tiles
      name="board"
      label="Board"
      items={Board.all}
      chosen={editor.design.board}
      on.choose={choose(value)}
    >
      view tile(board) {
        <span class="swatch swatch-{board.name}"></span>
        {board.title}
      }
    </Tiles>
    <div class="fields">
      <LengthField
        label="Thickness"
        length={editor.design.thickness}
        least={thinnest_board}
        most={thickest_board}
        step={50}
        takes_board_points
        on.set={editor.change(it => it.thickness = value)}
      />
      <LengthField
        label="Gap on each side"
        length={editor.design.clearance}
        least={0}
        most={most_clearance}
        step={250}
        on.set={editor.change(it => it.clearance = value)}
      />
    </div>
  </section>
}
