// Copying a made month's address, to send to a friend.
import browser
import icons { Icon }
import widgets/toasts
import ../links
import ../rules/puzzle { Puzzle }

action copy_address(puzzle: Puzzle) {
  skip if running

  if await Clipboard.write("{window.origin}{links.to_made_month(puzzle)}") {
    toasts.show("The address is copied.", kind: :success)
  } else {
    toasts.show(
      "This browser wouldn't copy it. You can copy it from the address bar while you play the month.",
      kind: :error,
      duration: 10s,
    )
  }
}

pub view CopyButton(puzzle: Puzzle, ...button) {
  <button on.click={copy_address(puzzle)} ...><Icon name={icons.link}/>"Copy the address"</button>
}
