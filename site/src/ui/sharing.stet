// A link that holds a whole design, to keep or to send to someone.
import browser
import icons { Icon }
import json
import router
import url
import widgets/toasts
import ../carton/design { Design }
import ../editor

fn path() -> Text { router.url.cut('?').0.cut('#').0 }

// The design leaves the address once it's opened, or a reload would throw away later changes.
task open_link {
  text = router.query("design") else return
  if json.try_decode<Design>(text) is some(linked) {
    editor.change(it => it = copy linked)
  } else {
    toasts.show("That link is damaged, so its carton couldn’t be opened.", kind: :error)
  }

  router.replace("?")
}

action copy_link() {
  skip if running

  query = url.build_query([url.Param { name: "design", value: json.encode(editor.design) }])
  if await Clipboard.write("{window.origin}{path()}?{query}") {
    toasts.show("A link to this carton has been copied.", kind: :success)
  } else {
    toasts.show("This browser wouldn’t copy the link.", kind: :error)
  }
}

pub view CopyLink() {
  <button class="ghost icon" aria-label="Copy a link" data-tip="Copy a link" on.click={copy_link()}>
    <Icon name={icons.link}/>
  </button>
}
