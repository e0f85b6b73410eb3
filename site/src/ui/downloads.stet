import browser
import icons { Icon }
import widgets/dialog
import ../carton/dieline { Dieline }
import ../carton/geometry { mm }
import ../carton/perforation { SlitLimit, least_slit_limit, most_slit_limit }
import ../editor
import ../files/dxf_file
import ../files/pdf_file
import ../files/svg_file
import ../files/tiling { Paper, Tiling }
import ../wording/labels
import ./fields { LengthField, Switch, Tiles }
import ./notices { Notices }

var is_open = false
var paper = Paper.a4
var has_guides = true
var is_perforated = false
var longest_slit: SlitLimit = 6 * mm

live marked = Dieline(editor.carton)
live dieline = if @has_guides { @marked } else { Dieline { ..@marked, glue: [], labels: [] } }

// Only the SVG and the DXF go to a machine. The PDFs always keep their creases.
fn for_machine(lines: Dieline) -> Dieline {
  if @is_perforated { lines.perforated(@longest_slit) } else { lines }
}

fn dxf_drawing() -> Text { dxf_file.write(for_machine(@dieline)) }

fn svg_drawing() -> Text {
  if not @has_guides { return svg_file.write(for_machine(@dieline)) }
  svg_file.write(
    for_machine(labels.make_way(editor.carton, editor.lettering)),
    wording: editor.lettering.lines(),
  )
}

fn download(contents: Str, extension: Str, kind: Str, suffix: Str = "") {
  (design, unit) = (editor.design, editor.unit)
  size = [design.width, design.depth, design.height].map(side => unit.number(side)).join("x")
  Files.download(File([contents], "carton-{size}{unit.symbol}{suffix}.{extension}", type: kind))
}

fn download_card() {
  file = pdf_file.write_card(@dieline, editor.lettering.lines(), @paper, editor.unit)
    else panic("a card is only offered if it fits its paper")
  download(file, "pdf", "application/pdf", suffix: "-card")
}

pub view Downloads() {
  <button class="primary" on.click={@is_open = true}>
    <Icon name={icons.download}/>"Get the pattern"
  </button>
  if @is_open {
    <dialog.Dialog aria-labelledby="downloads-title" on.close={@is_open = false}>
      // This takes the focus from a button that goes away, as "Make it fit" does.
      <div class="downloads" tabindex="-1">
        <header>
          <h2 id="downloads-title">"Your pattern, at full size"</h2>
          <button class="ghost icon" aria-label="Close" autofocus on.click={@is_open = false}>
            <Icon name={icons.x}/>
          </button>
        </header>
        <Notices/>
        <ToPrint/>
        <OnCard/>
        <ToCut/>
        <section>
          <Switch
            label="Mark the glue areas and upright arrows"
            is_on={@has_guides}
            on.switch={@has_guides = value}
          />
          <p>
            "Turn this off to get just the cuts and the creases. "
            "The SVG loses your wording too, but the card keeps it."
          </p>
        </section>
      </div>
    </dialog.Dialog>
  }
}

view ToPrint() {
  live pages = Tiling(@dieline.sheet, @paper)

  <section>
    <h3>"Print it, and cut by hand"</h3>
    <Tiles name="paper" label="Paper" items={Paper.all} chosen={@paper} on.choose={@paper = value}>
      view tile(choice) { {choice.title} }
    </Tiles>
    <p id="page-count">
      if @pages.tiles.size == 1 {
        "It fits on one page of {editor.unit.show_size([@pages.page_width, @pages.page_height])}."
      } else {
        "It takes {@pages.tiles.size} pages, to trim and tape together."
      }
    </p>
    <p>"Print at 100%, and check the ruler at the foot of the page."</p>
    <button
      class="primary"
      on.click={download(pdf_file.write(@dieline, @paper, editor.unit), "pdf", "application/pdf")}
    >
      "Download PDF"
    </button>
  </section>
}

view OnCard() {
  live papers = Paper.all.filter(it => Tiling(@dieline.sheet, it).tiles.size == 1)

  <section id="card">
    <h3>"Print your wording, with no lines on the outside"</h3>
    if @papers.has(@paper) {
      <p>
        "This has two pages, for one sheet of the paper above. "
        "The first has the wording, and the second has the lines and says how to turn the sheet."
      </p>
      <button on.click={download_card()}>"Print on the card"</button>
    } else {
      <p class="unavailable" role="status">
        "Print on the card needs a single sheet, and this pattern takes several pages of "
        "{@paper.title}. It fits {@papers.map(it => it.title).join(" or ")}."
      </p>
    }
  </section>
}

view ToCut() {
  <section>
    <h3>"Add artwork, or cut by machine"</h3>
    <Switch
      label="Perforate the creases"
      is_on={@is_perforated}
      on.switch={@is_perforated = value}
    />
    if @is_perforated {
      <div class="fields">
        <LengthField
          label="Longest slit"
          length={@longest_slit}
          least={least_slit_limit}
          most={most_slit_limit}
          forgets_on_typing={true}
          on.set={@longest_slit = value}
        />
      </div>
      <p id="slit-count" role="status">
        "There are {for_machine(@dieline).slits.size} slits. Cut all of the red lines."
      </p>
    }
    <p>
      if @is_perforated {
        "Slits and cuts are on one layer, in millimeters. The SVG has your wording as another. "
      } else {
        "Cuts and creases are on separate layers, in millimeters. "
        "The SVG has your wording as another. "
        "Set your machine to score the creases, or it will cut the carton apart. "
      }
      "Try one carton before you cut many."
    </p>
    <div class="fields">
      <button on.click={download(svg_drawing(), "svg", "image/svg+xml")}>"Download SVG"</button>
      <button on.click={download(dxf_drawing(), "dxf", "image/vnd.dxf")}>"Download DXF"</button>
    </div>
  </section>
}
