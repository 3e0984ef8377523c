import browser
import icons { Icon }
import widgets/toasts
import ../commands
import ../link { link_to }
import ../studio

pub view Toolbar() {
  <div class="row toolbar">
    <button
      class="ghost icon"
      aria-label="Undo"
      data-tip="Undo"
      disabled={not studio.can_undo}
      on.click={studio.apply(:undo)}
    >
      <Icon name={icons.undo_2}/>
    </button>
    <button
      class="ghost icon"
      aria-label="Redo"
      data-tip="Redo"
      disabled={not studio.can_redo}
      on.click={studio.apply(:redo)}
    >
      <Icon name={icons.redo_2}/>
    </button>
    <button class="ghost" on.click={commands.reset_sliders()}>
      <Icon name={icons.rotate_ccw}/>"Reset"
    </button>
    <button class="ghost" on.click={commands.shuffle()}>
      <Icon name={icons.dices}/>"Surprise me"
    </button>
    <button class="ghost" on.click={copy_link()}><Icon name={icons.link}/>"Copy link"</button>
    <button class="primary wide-only" on.click={Window.scroll_to("takeaway")}>
      <Icon name={icons.arrow_down}/>"Get the files"
    </button>
  </div>
}

action copy_link() {
  skip if running

  // After a long drag, the address can be a moment behind.
  link = "{window.origin}{window.location.pathname}{link_to(studio.chosen)}"
  if await Clipboard.write(link) {
    toasts.show("The link is copied.", kind: :success)
  } else {
    toasts.show("This browser wouldn't copy it. The link is in the address bar.", kind: :warning)
  }
}
