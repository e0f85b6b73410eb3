import ../carton/carton { Carton }
import ../carton/design { Bottom, Design, Top }
import ../carton/dieline { Dieline }
import ../carton/geometry { Rect, mm }
import ../carton/layout
import ../carton/parts { End }
import ../editor
import ../svg
import ./fields { Tiles }

table top_advice(top: Top) -> Str {
  :tuck   => "Opens and shuts again, with no glue."
  :sealed => "Glued once it’s filled, so tampering shows."
  :open   => "No lid, for a sleeve or a display tray."
}

table bottom_advice(bottom: Bottom) -> Str {
  :reverse_tuck  => "The everyday choice. It tucks in opposite the lid."
  :straight_tuck => "Tucks in on the same side as the lid."
  :snap_lock     => "Four flaps interlock, to carry more weight."
  :sealed        => "Flat and strong, but it needs glue."
  :open          => "No floor, so the product slides through."
}

pub view Closures() {
  <section id="top">
    <h2>"Top"</h2>
    <Tiles
      name="top"
      label="Top closure"
      items={Top.all}
      chosen={editor.design.top}
      on.choose={editor.change(it => it.top = value)}
    >
      view tile(top) {
        <Thumbnail design={Design { top }} end={:top}/>
        {top.title}
      }
    </Tiles>
    <p class="hint">{top_advice(editor.design.top)}</p>
  </section>
  <section id="bottom">
    <h2>"Bottom"</h2>
    <Tiles
      name="bottom"
      label="Bottom closure"
      items={Bottom.all}
      chosen={editor.design.bottom}
      on.choose={editor.change(it => it.bottom = value)}
    >
      view tile(bottom) {
        <Thumbnail design={Design { bottom }} end={:bottom}/>
        {bottom.title}
      }
    </Tiles>
    <p class="hint">{bottom_advice(editor.design.bottom)}</p>
  </section>
}

// One end of a sample carton's real pattern.
view Thumbnail(design: Design, end: End) {
  live dieline = Dieline(Carton(design))
  live bottom = if end == :top { layout.inside_height(design) - 16 * mm } else { -52 * mm }

  <svg
    viewBox={svg.view_box(Rect {
      ..@dieline.sheet.grown(2 * mm),
      bottom: @bottom,
      top: @bottom + 68 * mm,
    })}
    aria-hidden="true"
  >
    <path class="board" d={svg.rings(@dieline.cuts)}/>
    <path class="folds" d={@dieline.creases.map(svg.segment).join("")}/>
  </svg>
}
