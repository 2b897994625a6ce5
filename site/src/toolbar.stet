// The buttons in the page's header.
import browser
import icons { Icon }
import widgets/menus
import widgets/toasts

import ./examples
import ./link
import ./plan

pub view Toolbar() {
  <div class="row end" style.--gap="0">
    <menus.Menu class="ghost">
      view label() { "Examples"<Icon name={icons.chevron_down}/> }
      for example in examples.all {
        <menus.MenuItem on.click={plan.choose(example.settings)}>{example.title}</menus.MenuItem>
      }
    </menus.Menu>
    <button
      class="ghost icon"
      aria-label="Undo"
      data-tip="Undo"
      disabled={not plan.history.can_undo()}
      on.click={plan.go_back()}
    >
      <Icon name={icons.undo_2}/>
    </button>
    <button
      class="ghost icon"
      aria-label="Redo"
      data-tip="Redo"
      disabled={not plan.history.can_redo()}
      on.click={plan.go_forward()}
    >
      <Icon name={icons.redo_2}/>
    </button>
    <button
      class="ghost"
      aria-label="Copy link"
      on.click={copy_text(share_link(), "The link is copied.")}
    >
      <Icon name={icons.link}/><span class="wide-only">"Copy link"</span>
    </button>
  </div>
}

fn share_link() -> Text {
  "{window.origin}{window.location.pathname}?{link.write(plan.chosen)}"
}

pub action copy_text(text: Text, confirmation: Text) {
  queue if running

  if await Clipboard.write(text) {
    toasts.show(confirmation, kind: :success)
  } else {
    toasts.show("This browser wouldn't copy it.", kind: :error)
  }
}
