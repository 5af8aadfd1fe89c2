// Copying the link to a simulation, and what's said of a link that can't be read.
import browser
import icons { Icon }
import router
import widgets/toasts

import ../session

action copy_link() {
  skip if running

  // What's running in place of a refused link is the plain address's game.
  address = if session.is_link_refused { router.url.cut('#').0 } else { router.url }
  if await Clipboard.write("{window.origin}{address}") {
    toasts.show("Link copied. It starts this game afresh, without your changes.", kind: :success)
  } else {
    toasts.show("This browser wouldn't copy it. Copy the page's address instead.", kind: :error)
  }
}

pub view CopyLink() {
  <button class="copy" data-tip="Copy a link to this game" on.click={copy_link()}>
    <Icon name={icons.link}/><span class="words">"Copy link"</span>
  </button>
}

pub view RefusedLink() {
  if session.is_link_refused {
    <p class="alert warning refusal" role="alert">
      "That link couldn't be read, so this is the sample game."
    </p>
  }
}
