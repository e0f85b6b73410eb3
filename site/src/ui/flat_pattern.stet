import page
import extra/zoomable { Zoomable }
import ../carton/dieline { Dieline }
import ../carton/geometry { to_mm }
import ../editor
import ../svg
import ../wording/labels
import ./figures { Figures }
import ./notices { Notices }
import ./printed_line { PrintedLine }
import ./window_grips { WindowGrips }

pub view FlatPattern() {
  live dieline = labels.make_way(editor.carton, editor.lettering)
  live frame = @dieline.sheet.grown(@dieline.sheet.width() / 16)

  <section class="pane pattern" aria-labelledby="pattern-title">
    <header>
      <h2 id="pattern-title">"Flat pattern"</h2>
      <p>"Seen from the printed side"</p>
    </header>
    <div class="bench">
      <div class="mat">
        <Zoomable label="Pattern" fills>
          <svg
            id="pattern"
            viewBox={svg.view_box(@frame)}
            role="group"
            aria-label="Cutting pattern"
          >
            <Hatching spacing={to_mm(@frame.width()) / 120.0}/>
            <Lines dieline={@dieline}/>
            for i, line in editor.lettering.lines() key i {
              <PrintedLine line={line} placing={svg.line_placing(line)}/>
            }
            if editor.design.wants_window { <WindowGrips frame={@frame}/> }
          </svg>
        </Zoomable>
      </div>
      <NoticeShelf/>
    </div>
    <footer>
      <Legend/>
      <Figures/>
    </footer>
  </section>
}

// This keeps its height while the window is dragged, or the pattern would jump under the pointer.
// Until that's let go, a new notice lies over the key.
view NoticeShelf() {
  var held_height: F64? = none

  task hold_height {
    restart on editor.is_dragging

    @held_height = if editor.is_dragging { page.rect("#shelf")?.height } else { none }
  }

  <div
    id="shelf"
    class.held={@held_height is not none}
    style.--held-height="{@held_height else 0.0}px"
  >
    <div class="notices"><Notices/></div>
  </div>
}

view Lines(dieline: Dieline) {
  live outline = svg.rings(dieline.cuts)

  <clipPath id="on-board"><path d={@outline} clip-rule="evenodd"/></clipPath>
  <path class="board" d={@outline}/>
  <g clip-path="url(#on-board)">
    for i, glue in dieline.glue key i {
      <path class="glue" class.reverse={glue.is_on_reverse} d={svg.ring(glue.area.corners())}/>
    }
  </g>
  for i, crease in dieline.creases key i { <path class="crease" d={svg.segment(crease)}/> }
  for i, cut in dieline.cuts key i { <path class="cut" d={svg.ring(cut)}/> }
  for i, label in dieline.labels key i {
    <path class="arrow" d={svg.line(label.arrow())}/>
    <text class="name" transform={svg.placing(label)} font-size={to_mm(label.size)}>
      {label.text}
    </text>
  }
}

view Hatching(spacing: F64) {
  <pattern
    id="hatch"
    width={spacing}
    height={spacing}
    patternUnits="userSpaceOnUse"
    patternTransform="rotate(45)"
  >
    <rect class="stripe" width={spacing / 2.0} height={spacing}/>
  </pattern>
}

view Legend() {
  <ul class="legend" aria-label="Key">
    <li><span class="key-cut"></span>"Cut"</li>
    <li><span class="key-crease"></span>"Crease"</li>
    <li><span class="key-glue"></span>"Glue"</li>
    <li><span class="key-reverse"></span>"Glued on the other side"</li>
    <li><b>"↑"</b>"Upright"</li>
  </ul>
}
