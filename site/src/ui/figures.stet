import ../carton/layout
import ../editor

pub view Figures() {
  live sheet = editor.carton.pattern.sheet()

  <dl class="figures">
    <div>
      <dt>"Room inside"</dt><dd>{editor.unit.show_size(layout.inside_size(editor.design))}</dd>
    </div>
    <div>
      <dt>
        if editor.design.has_hang_tab { "Closed, without its tab" } else { "Closed carton" }
      </dt>
      <dd>{editor.unit.show_size(layout.outside_size(editor.design))}</dd>
    </div>
    <div>
      <dt>"Board needed"</dt><dd>{editor.unit.show_size([@sheet.width(), @sheet.height()])}</dd>
    </div>
  </dl>
}
