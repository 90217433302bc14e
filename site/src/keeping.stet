// Keeps the player's web in the browser, and shares it in a link.
import browser
import router
import storage
import widgets/toasts
import ./commands
import ./rules/piece { Piece }
import ./session

live slot = storage.slot("piece", "")

pub fn saved() -> Piece? { Piece.parse(@slot.value) }

pub fn save(piece: Piece) {
  @slot.set(piece.to_text())

  // The address no longer describes the web, and a reload mustn't go back to it.
  if not router.fragment().is_empty() { router.replace("/") }
}

// A link's web isn't saved until it's changed, so just listening to one loses nothing.
task open_link {
  restart on router.fragment()

  if router.fragment().is_empty() { return }
  if Piece.parse(router.fragment()) is some(piece) {
    commands.run(:visit(piece))
  } else {
    toasts.show("That link's web is damaged, so it wasn't opened.", kind: :warning)
  }
}

pub action copy_link() {
  skip if running

  text = session.piece.to_text()
  if await Clipboard.write("{window.location.origin}{window.location.pathname}#{text}") {
    toasts.show("Copied a link to this web.", kind: :success)
  } else {
    router.replace("#{text}")
    toasts.show("The link couldn't be copied, so it's in the address bar.")
  }
}
