// Sends a trip to someone as a link, and opens one that was sent.
import browser
import router
import widgets/toasts
import ../rules/link
import ./trip

pub action copy_link() {
  skip if running

  address = "{window.location.origin}{window.location.pathname}#{link.write(trip.document)}"
  if await Clipboard.write(address) {
    toasts.show("Copied a link to this trip and both of its plans.", kind: :success)
  } else {
    toasts.show("This browser wouldn't copy the link.", kind: :error)
  }
}

task open_link {
  restart on router.fragment()

  if not router.fragment().starts_with(link.prefix) { return }
  if link.read_back(router.fragment()) is some(document) {
    if document != trip.document and await trip.may_replace_with(document) {
      trip.open_with_promise(
        document,
        "Opened the trip in the link.",
        undo_brings: "back the one you had",
      )
    }
  } else {
    toasts.show("That link is damaged, so its trip couldn't be opened.", kind: :error)
  }

  // If the link stayed in the address, a reload would open it again over any later edits.
  router.replace("#")
}
