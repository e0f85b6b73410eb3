// The download dialog, and the four files that it gives.
import browser
import icons { Icon }
import widgets/dialog
import ../carton/dieline { Dieline }
import ../carton/geometry { mm }
import ../carton/perforation { SlitLimit, least_slit_limit, most_slit_limit }
import ../editor
import ../files/dxf_file
import ../files/pdf_file
import ../files/svg_file
import ../files/tiling { Paper, Tiling }
import ../wording/labels
import ./fields { LengthField, Switch, Tiles }
import ./notices { Notices }

// What each file gets, besides its cuts. Slits take the place of the creases. The marks are the
// glue areas, the arrows and the panels' names, and moved names have made way for the wording.
table Download | slits: When    | marks: When | wording: When | moved_names: When {
  pdf          | :no            | :if_marked  | :no           | :no
  card         | :no            | :if_marked  | :yes          | :no
  svg          | :if_perforated | :if_marked  | :if_marked    | :if_marked
  dxf          | :if_perforated | :if_marked  | :no           | :no
}

type When = no | yes | if_marked | if_perforated

var is_open = false
var paper = Paper.a4
var has_marks = true
var is_perforated = false
var longest_slit: SlitLimit = 6 * mm

live dieline = Dieline(editor.carton)

fn gets(when: When) -> Bool {
  match when {
    :no => false
    :yes => true
    :if_marked => @has_marks
    :if_perforated => @is_perforated
  }
}

fn lines_in(file: Download) -> Dieline {
  named = if gets(file.moved_names) {
    labels.make_way(editor.carton, editor.lettering)
  } else {
    @dieline
  }

  lines = if gets(file.marks) { named } else { Dieline { ..named, glue: [], labels: [] } }
  if gets(file.slits) { lines.perforated(@longest_slit) } else { lines }
}

// Only the card's and the SVG's writers can print wording.
fn contents_of(file: Download) -> Text {
  lines = lines_in(file)
  wording = if gets(file.wording) { editor.lettering.lines() } else { [] }
  match file {
    :pdf => pdf_file.write(lines, @paper, editor.unit)
    :card => pdf_file.write_card(lines, wording, @paper, editor.unit)
      else panic("a card is only offered if it fits its paper")
    :svg => svg_file.write(lines, wording: wording)
    :dxf => dxf_file.write(lines)
  }
}

table ending_and_type(file: Download) -> (Str, Str) {
  :pdf  => (".pdf", "application/pdf")
  :card => ("-card.pdf", "application/pdf")
  :svg  => (".svg", "image/svg+xml")
  :dxf  => (".dxf", "image/vnd.dxf")
}

fn save(file: Download) {
  (design, unit) = (editor.design, editor.unit)
  size = [design.width, design.depth, design.height].map(side => unit.number(side)).join("x")
  (ending, kind) = ending_and_type(file)
  Files.download(File([contents_of(file)], "carton-{size}{unit.symbol}{ending}", type: kind))
}

pub view Downloads() {
  <button class="primary" on.click={@is_open = true}>
    <Icon name={icons.download}/>"Get the pattern"
  </button>
  if @is_open {
    <dialog.Dialog aria-labelledby="downloads-title" on.close={@is_open = false}>
      // This takes the focus from a button that goes away, as "Make it fit" does.
      <div class="downloads" tabindex="-1">
        <header>
          <h2 id="downloads-title">"Your pattern, at full size"</h2>
          <button class="ghost icon" aria-label="Close" autofocus on.click={@is_open = false}>
            <Icon name={icons.x}/>
          </button>
        </header>
        <Notices/>
        <ToPrint/>
        <OnCard/>
        <ToCut/>
        <section>
          <Switch
            label="Mark the glue areas and upright arrows"
            is_on={@has_marks}
            on.switch={@has_marks = value}
          />
          <p>
            "Turn this off to get just the cuts and the creases. "
            "The SVG loses your wording too, but the card keeps it."
          </p>
        </section>
      </div>
    </dialog.Dialog>
  }
}

view ToPrint() {
  live pages = Tiling(@dieline.sheet, @paper)

  <section>
    <h3>"Print it, and cut by hand"</h3>
    <Tiles name="paper" label="Paper" items={Paper.all} chosen={@paper} on.choose={@paper = value}>
      view tile(choice) { {choice.title} }
    </Tiles>
    <p id="page-count">
      if @pages.tiles.size == 1 {
        "It fits on one page of {editor.unit.show_size([@pages.page_width, @pages.page_height])}."
      } else {
        "It takes {@pages.tiles.size} pages, to trim and tape together."
      }
    </p>
    <p>"Print at 100%, and check the ruler at the foot of the page."</p>
    <button class="primary" on.click={save(:pdf)}>"Download PDF"</button>
  </section>
}

view OnCard() {
  live papers = Paper.all.filter(it => Tiling(@dieline.sheet, it).tiles.size == 1)

  <section id="card">
    <h3>"Print your wording, with no lines on the outside"</h3>
    if @papers.has(@paper) {
      <p>
        "This has two pages, for one sheet of the paper above. "
        "The first has the wording, and the second has the lines and says how to turn the sheet."
      </p>
      <button on.click={save(:card)}>"Print on the card"</button>
    } else {
      <p class="unavailable" role="status">
        "Print on the card needs a single sheet, and this pattern takes several pages of "
        "{@paper.title}. It fits {@papers.map(it => it.title).join(" or ")}."
      </p>
    }
  </section>
}

view ToCut() {
  <section>
    <h3>"Add artwork, or cut by machine"</h3>
    <Switch
      label="Perforate the creases"
      is_on={@is_perforated}
      on.switch={@is_perforated = value}
    />
    if @is_perforated {
      <div class="fields">
        <LengthField
          label="Longest slit"
          length={@longest_slit}
          least={least_slit_limit}
          most={most_slit_limit}
          forgets_on_typing={true}
          on.set={@longest_slit = value}
        />
      </div>
      <p id="slit-count" role="status">
        "There are {lines_in(:dxf).slits.size} slits. Cut all of the red lines."
      </p>
    }
    <p>
      if @is_perforated {
        "Slits and cuts are on one layer, in millimeters. The SVG has your wording as another. "
      } else {
        "Cuts and creases are on separate layers, in millimeters. "
        "The SVG has your wording as another. "
        "Set your machine to score the creases, or it will cut the carton apart. "
      }
      "Try one carton before you cut many."
    </p>
    <div class="fields">
      <button on.click={save(:svg)}>"Download SVG"</button>
      <button on.click={save(:dxf)}>"Download DXF"</button>
    </div>
  </section>
}
