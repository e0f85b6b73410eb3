// Links, which hold a whole design to keep or to send, and opening a link or an example.
import browser
import icons { Icon }
import json
import router
import url
import widgets/dialog
import widgets/toasts
import ../carton/design { Design }
import ../editor
import ../examples
import ../player

pub type Source = link | example
data Offer { design: Design, source: Source }

// This is set while the person is asked whether a design may take the place of their own.
var offered: Offer? = none

fn path() -> Text { router.url.cut('?').0.cut('#').0 }

// A host may refuse a long address, so a design that's longer than this goes after a "#", where it
// isn't sent.
const longest_query = 2000

fn link_ending(design: Design) -> Text {
  text = json.encode(design)
  query = url.build_query([url.Param { name: "design", value: text }])
  if query.size <= longest_query { "?{query}" } else { "#design={text.percent_encode()}" }
}

fn linked_text() -> Text? {
  router.query("design") else Text(try router.fragment().strip_prefix("design="))
}

task open_link {
  restart on router.fragment()

  text = linked_text() else return
  linked = json.try_decode<Design>(text) else {
    toasts.show("That link is damaged, so its carton couldn’t be opened.", kind: :error)
    return drop_link()
  }

  open(linked, :link)
}

pub fn open(design: Design, source: Source) {
  (offer, kept) = (Offer { design, source }, editor.newest())
  is_example = examples.all.any(((_, example)) => example == kept)
  if is_example or design == kept { accept(offer) } else { @offered = offer }
}

fn accept(offer: Offer) {
  editor.change(it => it = copy offer.design)
  if offer.source == :example { player.replay() }
  dismiss(offer)
}

fn dismiss(offer: Offer) {
  @offered = none
  if offer.source == :link { drop_link() }
}

// The design leaves the address once it's dealt with, or a reload would open it again.
fn drop_link() { router.replace("?") }

action copy_link() {
  skip if running

  if await Clipboard.write("{window.origin}{path()}{link_ending(editor.design)}") {
    toasts.show("A link to this carton has been copied.", kind: :success)
  } else {
    toasts.show("This browser wouldn’t copy the link.", kind: :error)
  }
}

pub view CopyLink() {
  <button class="ghost icon" aria-label="Copy a link" data-tip="Copy a link" on.click={copy_link()}>
    <Icon name={icons.link}/>
  </button>
}

pub view ReplaceQuestion() {
  offer = @offered else return
  size = editor.unit.show_size([offer.design.width, offer.design.depth, offer.design.height])

  <dialog.AlertDialog aria-labelledby="replace-title" on.close={dismiss(offer)}>
    <div class="flow">
      <h2 id="replace-title">"Replace your carton?"</h2>
      <p>
        "This {offer.source.name} has a carton for a product of {size}. "
        "The browser only keeps one, so copy a link to yours first if you’ll want it again."
      </p>
      <div class="answers">
        <button autofocus on.click={dismiss(offer)}>"Keep mine"</button>
        <button on.click={copy_link()}>"Copy a link to mine"</button>
        <button class="primary" on.click={accept(offer)}>"Replace it"</button>
      </div>
    </div>
  </dialog.AlertDialog>
}
