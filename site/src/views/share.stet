// A button that copies a link to this planet, throw and size, or to this expedition.
import browser
import icons { Icon }
import widgets/toasts
import ../state/game

live subject = if game.is_free_play { "throw" } else { "expedition" }

pub view ShareButton() {
  <button
    class="ghost icon"
    aria-label="Copy a link to this {@subject}"
    data-tip="Copy a link to this {@subject}"
    on.click={copy_link()}
  >
    <Icon name={icons.link}/>
  </button>
}

action copy_link() {
  skip if running

  address = "{window.location.origin}{window.location.pathname}{game.query()}"
  if await Clipboard.write(address) {
    toasts.show("Copied a link to this {@subject}.", kind: :success)
  } else {
    toasts.show("This browser wouldn't copy it. The link is {address}", kind: :error, duration: 0s)
  }
}
