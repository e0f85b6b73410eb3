// Where the carton won't be as it was asked for. These show by the pattern, and with the downloads.
import icons { Icon }
import ../carton/design { Face }
import ../editor
import ../reasons
import ../refused_small_print

pub view Notices() {
  if editor.carton.window is :refused(why) {
    <WindowNotice is_refused>
      <b>"The window won’t be cut. "</b>{reasons.explain(why, editor.design, editor.unit)}
    </WindowNotice>
  } else if reasons.warning(editor.carton, editor.unit) is some(warning) {
    <WindowNotice>{warning}</WindowNotice>
  }

  for face in Face.all.filter(it => refused_small_print.has(it)) {
    <Alert message={reasons.about_refused_small_print(face)}/>
  }

  // A blank face matters more than a smaller size, so it comes first.
  for face in Face.all.sorted_by(it => editor.lettering.of(it) is not :blank(_)) {
    <WordingNotice face={face}/>
  }
}

view WindowNotice(is_refused: Bool = false, children: view()) {
  <div class="trouble" class.warning={not is_refused}>
    <Icon name={icons.triangle_alert}/>
    <p role="alert">children()</p>
    if editor.carton.fitted_window() is some(fitted) {
      <button class="small" on.click={editor.change(it => it.window = fitted)}>
        "Make it fit"
      </button>
    } else if is_refused {
      <small>"This wall is too small for any window."</small>
    }
  </div>
}

view WordingNotice(face: Face) {
  outcome = editor.lettering.of(face)
  message = reasons.about_wording(face, outcome, editor.design) else return

  if outcome is :blank(_) {
    <Alert message={message}/>
  } else {
    <div class="trouble note"><Icon name={icons.info}/><p role="status">{message}</p></div>
  }
}

view Alert(message: Str) {
  <div class="trouble"><Icon name={icons.triangle_alert}/><p role="alert">{message}</p></div>
}
