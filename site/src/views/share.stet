// A button that copies a link to this planet and this throw.
import browser
import icons { Icon }
import widgets/toasts
import ../state/game
import ../state/link

pub view ShareButton() {
  <button
    class="ghost icon"
    aria-label="Copy a link to this throw"
    data-tip="Copy a link to this throw"
    on.click={copy_link()}
  >
    <Icon name={icons.link}/>
  </button>
}

action copy_link() {
  skip if running

  query = link.query(game.number, game.throw)
  address = "{window.location.origin}{window.location.pathname}{query}"
  if await Clipboard.write(address) {
    toasts.show("Copied a link to this throw.", kind: :success)
  } else {
    toasts.show("This browser wouldn't copy it. The link is {address}", kind: :error, duration: 0s)
  }
}
