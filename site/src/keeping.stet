// Keeps the player's web in the browser, and shares it in a link.
import browser
import router
import storage
import widgets/toasts
import ./commands
import ./hands
import ./rules/piece { Piece, Summary }
import ./session
import ./version { Version }

live slot = storage.slot("piece", "", on.outside_change: follow_other_tab())

pub fn saved() -> Piece? { Piece.parse(@slot.value) }

task warn_if_unreadable {
  if @slot.is_unreadable or (@slot.found is some(text) and Summary.parse(text) is none) {
    toasts.show("Your saved web couldn't be read, so the orb has taken its place.", kind: :warning)
  }
}

// A tab that kept its old web would later save it over the new one. The hands let go last, since
// ending a cut saves it.
fn follow_other_tab() {
  newer = saved() else return
  session.catch_up(newer)
  hands.withdraw_all()
}

// A tab that the browser has frozen doesn't hear the others save.
task read_on_waking {
  loop {
    await Window.wait_for(["visibilitychange"])
    @slot.read_again()
  }
}

// A link's web goes in the address and the player's own doesn't, so that a reload opens the same
// one.
pub fn save(current: Version) {
  @slot.set(current.link_to_save())
  if current.is_visiting() {
    router.replace("#{current.piece.to_text()}")
  } else if not router.fragment().is_empty() {
    router.replace("/")
  }
}

// A link's web isn't saved until it's changed, so just listening to one loses nothing.
task open_link {
  restart on router.fragment()

  if router.fragment().is_empty() {
    if session.is_visiting { commands.run(:end_visit) }
  } else if Piece.parse(router.fragment()) is some(piece) {
    commands.run(:visit(piece))
  } else {
    toasts.show("That link's web is damaged, so it wasn't opened.", kind: :warning)
  }
}

pub action copy_link() {
  skip if running

  text = session.piece.to_text()
  if await Clipboard.write("{window.location.origin}{window.location.pathname}#{text}") {
    toasts.show("Copied a link to this web.", kind: :success)
  } else {
    router.replace("#{text}")
    toasts.show("The link couldn't be copied, so it's in the address bar.")
  }
}
