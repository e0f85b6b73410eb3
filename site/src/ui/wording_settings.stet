import widgets/tabs
import ../carton/design { Face, SmallPrint, Wording, longest_heading, most_heading_bytes }
import ../editor
import ../reasons
import ../refused_small_print
import ./fields { SizeField }

fn reword(face: Face, make_change: fn(edit Wording)) {
  editor.change(design => {
    var wording = design.wording(face)
    make_change(edit wording)
    design.set_wording(face, wording)
  })
}

// Text that's pasted from a table has tabs in it.
fn without_tabs(typed: Str) -> Text { typed.replace("\t", " ") }

pub view WordingSettings() {
  var chosen = Face.front

  <section id="wording">
    <h2>"Wording"</h2>
    <tabs.Tabs
      id="faces"
      aria-label="Faces"
      items={Face.all}
      selected={@chosen}
      on.select={@chosen = value}
    >
      view label(face) { {face.title.trim_suffix(" side")} }
    </tabs.Tabs>
    <tabs.Panel id="faces"><FaceFields key={@chosen} face={@chosen}/></tabs.Panel>
  </section>
}

view FaceFields(face: Face) {
  <div class="face">
    <div class="fields">
      <label>"Heading"<HeadingField face={face} aria-label="Heading"/></label>
      <SizeField
        size={editor.design.wording(face).size}
        on.set={reword(face, it => it.size = value)}
      />
    </div>
    <SmallPrintField face={face}/>
    if reasons.about_wording(face, editor.lettering.of(face), editor.design) is some(message) {
      <p class="hint outcome">{message}</p>
    } else {
      <p class="hint">"It’s set when you leave the field. The heading is twice the size."</p>
    }
  </div>
}

pub view HeadingField(face: Face, ...input) {
  <input
    maxlength={longest_heading}
    value={editor.design.wording(face).heading}
    on.change={reword(
      face,
      it => it.heading = without_tabs(value).trim().first_bytes(most_heading_bytes),
    )}
    ...
  />
}

// This has no maxlength, which would cut the end off a pasted list without a word.
view SmallPrintField(face: Face) {
  live kept = editor.design.wording(face).small_print
  live too_long = refused_small_print.of(face)

  fn enter(typed: Str) {
    refused_small_print.forget(face)
    if SmallPrint.of(without_tabs(typed)) is some(entered) {
      reword(face, it => it.small_print = copy entered)
    } else {
      refused_small_print.hold(face, typed)
    }
  }

  <label>
    "Small print"
    <textarea
      aria-label="Small print"
      aria-invalid={@too_long is not none}
      value={@too_long else @kept}
      on.change={enter(value)}
    ></textarea>
  </label>
  if @too_long is some(typed) {
    <p class="mistake" role="alert">{reasons.why_too_long(typed)}</p>
  }
}
