import page
import ../carton/dragging { Grip }
import ../carton/geometry { Rect, to_mm }
import ../carton/window_shapes
import ../carton/windows
import ../editor
import ../svg

// The pointer that has hold of either grip, and where it was pressed.
data Press { id: Int, x: F64, y: F64 }

var held: Press? = none

// The window that was asked for, to take hold of. `frame` is the part of the sheet that's drawn.
pub view WindowGrips(frame: Rect) {
  live area = windows.area(editor.design)

  <g class="grips" class.refused={editor.carton.window is :refused(_)}>
    <path class="extent" d={svg.ring(@area.corners())}/>
    <Handle grip={:body} frame={frame}>
      <path id="window" d={svg.ring(window_shapes.outline(editor.design.window.shape, @area))}/>
    </Handle>
    <Handle grip={:corner} frame={frame}>
      <circle
        id="corner"
        cx={to_mm(@area.right)}
        cy={to_mm(-@area.bottom)}
        r={to_mm(max(frame.width(), frame.height())) / 110.0}
      />
    </Handle>
  </g>
}

view Handle(grip: Grip, frame: Rect, children: view()) {
  fn press(event: PointerEvent) {
    if event.button != 0 { return }

    // Otherwise the whole pattern would be panned as well.
    event.stop_propagation()

    // A second finger means a pinch, which isn't meant to move the window.
    if @held is some(first) and first.id != event.id { return cancel() }
    @held = Press { id: event.id, x: event.client_x, y: event.client_y }
    editor.grab_window(grip)
  }

  fn move(event: PointerEvent) {
    Press { id, x, y } = @held else return
    if id != event.id { return }
    drawn = page.rect("#pattern") else return
    scale = max(F64(frame.width()) / drawn.width, F64(frame.height()) / drawn.height)
    right = ((event.client_x - x) * scale).round().to_int() else return
    up = ((y - event.client_y) * scale).round().to_int() else return
    editor.drag_window(right, up)
  }

  fn drop() {
    @held = none
    editor.drop_window()
  }

  fn cancel() {
    @held = none
    editor.cancel_drag()
  }

  // Browsers ignore touch-action inside an SVG, so the touch itself is kept from scrolling.
  <g
    on.touchstart={event.prevent_default()}
    on.pointerdown={press(event)}
    on.pointermove={move(event)}
    on.pointerup={if @held?.id == event.id { drop() }}
    on.pointercancel={if @held?.id == event.id { cancel() }}
  >
    children()
  </g>
}
