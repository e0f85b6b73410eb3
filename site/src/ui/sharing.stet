// A link that holds a whole design, to keep or to send to someone.
import browser
import icons { Icon }
import json
import router
import url
import widgets/dialog
import widgets/toasts
import ../carton/design { Design }
import ../editor
import ../examples

// A link's design, while the person is asked whether it may take the place of their own.
var offered: Design? = none

fn path() -> Text { router.url.cut('?').0.cut('#').0 }

task open_link {
  text = router.query("design") else return
  linked = json.try_decode<Design>(text) else {
    toasts.show("That link is damaged, so its carton couldn’t be opened.", kind: :error)
    return drop_link()
  }

  is_example = examples.all.any(((_, example)) => example == editor.design)
  if is_example or linked == editor.design { accept(linked) } else { @offered = linked }
}

fn accept(linked: Design) {
  editor.change(it => it = copy linked)
  drop_link()
}

// The design leaves the address once it's dealt with, or a reload would open it again.
fn drop_link() {
  @offered = none
  router.replace("?")
}

action copy_link() {
  skip if running

  query = url.build_query([url.Param { name: "design", value: json.encode(editor.design) }])
  if await Clipboard.write("{window.origin}{path()}?{query}") {
    toasts.show("A link to this carton has been copied.", kind: :success)
  } else {
    toasts.show("This browser wouldn’t copy the link.", kind: :error)
  }
}

pub view CopyLink() {
  <button class="ghost icon" aria-label="Copy a link" data-tip="Copy a link" on.click={copy_link()}>
    <Icon name={icons.link}/>
  </button>
}

pub view LinkQuestion() {
  linked = @offered else return
  size = editor.unit.show_size([linked.width, linked.depth, linked.height])

  <dialog.AlertDialog aria-labelledby="link-title" on.close={drop_link()}>
    <div class="flow">
      <h2 id="link-title">"Replace your carton?"</h2>
      <p>
        "This link has a carton for a product of {size}. The browser only keeps one, "
        "so copy a link to yours first if you’ll want it again."
      </p>
      <div class="answers">
        <button autofocus on.click={drop_link()}>"Keep mine"</button>
        <button on.click={copy_link()}>"Copy a link to mine"</button>
        <button class="primary" on.click={accept(linked)}>"Replace it"</button>
      </div>
    </div>
  </dialog.AlertDialog>
}
