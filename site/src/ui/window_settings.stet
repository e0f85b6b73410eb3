import ../carton/design { Shape, Wall, farthest_offset, longest_side, smallest_window }
import ../carton/geometry { Rect, mm }
import ../carton/window_shapes
import ../editor
import ../reasons
import ../svg
import ./fields { LengthField, Switch, Tiles }

const icon_area = Rect { left: 0, bottom: 0, right: 14 * mm, top: 15 * mm }

live plan = editor.design.window

pub view WindowSettings() {
  <section>
    <Switch
      label="Window"
      is_on={editor.design.wants_window}
      on.switch={editor.change(it => it.wants_window = value)}
    />
    if editor.design.wants_window {
      <Tiles
        name="shape"
        label="Window shape"
        items={Shape.all}
        chosen={@plan.shape}
        on.choose={editor.change(it => it.window.shape = value)}
      >
        view tile(shape) {
          <svg class="shape" viewBox={svg.view_box(icon_area.grown(mm))} aria-hidden="true">
            <path d={svg.ring(window_shapes.outline(shape, icon_area))}/>
          </svg>
          {shape.title}
        }
      </Tiles>
      <Tiles
        name="wall"
        label="Window wall"
        items={Wall.all}
        chosen={@plan.wall}
        on.choose={editor.change(it => it.window.wall = value)}
      >
        view tile(wall) { {wall.title} }
      </Tiles>
      <Measurements/>
      if editor.carton.window is :refused(why) {
        <p class="hint reason">{reasons.explain(why, editor.design, editor.unit)}</p>
      } else {
        <p class="hint">"You can also drag it on the pattern, or pull its corner."</p>
      }
    }
  </section>
}

view Measurements() {
  <div class="fields">
    <LengthField
      label="Window width"
      length={@plan.width}
      least={smallest_window}
      most={longest_side}
      on.set={editor.change(it => it.window.width = value)}
    />
    <LengthField
      label="Window height"
      length={@plan.height}
      least={smallest_window}
      most={longest_side}
      on.set={editor.change(it => it.window.height = value)}
    />
    <LengthField
      label="Shift right"
      length={@plan.across}
      least={-farthest_offset}
      most={farthest_offset}
      on.set={editor.change(it => it.window.across = value)}
    />
    <LengthField
      label="Shift up"
      length={@plan.up}
      least={-farthest_offset}
      most={farthest_offset}
      on.set={editor.change(it => it.window.up = value)}
    />
  </div>
}
