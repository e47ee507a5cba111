// A made month's address, to follow or to send.
import browser
import icons { Icon }
import widgets/toasts
import ../rules/address
import ../rules/puzzle { Puzzle }

pub fn link_to(puzzle: Puzzle) -> Href {
  Href.on_this_site("/?{address.write(puzzle)}") else panic("a query has no odd characters")
}

action copy_address(puzzle: Puzzle) {
  skip if running

  if await Clipboard.write("{window.origin}{link_to(puzzle)}") {
    toasts.show("The address is copied.", kind: :success)
  } else {
    toasts.show(
      "This browser wouldn't copy it. You can copy it from the address bar while you play the month.",
      kind: :error,
      duration: 10s,
    )
  }
}

pub view CopyButton(puzzle: Puzzle, ...button) {
  <button on.click={copy_address(puzzle)} ...><Icon name={icons.link}/>"Copy the address"</button>
}
