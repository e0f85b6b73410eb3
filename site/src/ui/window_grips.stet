import page
import ../carton/dragging { Grip }
import ../carton/geometry { Rect }
import ../carton/windows
import ../editor
import ../svg

// The window that was asked for, to take hold of. `frame` is the part of the sheet that's drawn.
pub view WindowGrips(frame: Rect) {
  live area = windows.area(editor.design)

  <g class="grips" class.refused={editor.carton.window is :refused(_)}>
    <path class="extent" d={svg.ring(@area.corners())}/>
    <Handle grip={:body} frame={frame}>
      <path id="window" d={svg.ring(windows.outline(editor.design.window.shape, @area))}/>
    </Handle>
    <Handle grip={:corner} frame={frame}>
      <circle
        id="corner"
        cx={svg.number(@area.right)}
        cy={svg.number(-@area.bottom)}
        r={svg.number(max(frame.width(), frame.height())) / 110.0}
      />
    </Handle>
  </g>
}

view Handle(grip: Grip, frame: Rect, children: view()) {
  var start: (F64, F64)? = none

  fn press(event: PointerEvent) {
    if event.button != 0 { return }

    // Otherwise the whole pattern would be panned as well.
    event.stop_propagation()
    @start = (event.client_x, event.client_y)
    editor.grab_window(grip)
  }

  fn move(event: PointerEvent) {
    (x, y) = @start else return
    drawn = page.rect("#pattern") else return
    scale = max(F64(frame.width()) / drawn.width, F64(frame.height()) / drawn.height)
    right = ((event.client_x - x) * scale).round().to_int() else return
    up = ((y - event.client_y) * scale).round().to_int() else return
    editor.drag_window(right, up)
  }

  // Browsers ignore touch-action inside an SVG, so the touch itself is kept from scrolling.
  <g
    on.touchstart={event.prevent_default()}
    on.pointerdown={press(event)}
    on.pointermove={move(event)}
    on.pointerup={if @start.take() is not none { editor.drop_window() }}
    on.pointercancel={if @start.take() is not none { editor.cancel_drag() }}
  >
    children()
  </g>
}
