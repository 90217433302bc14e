// A harp of spider silk, which the player spins between two trees.
import site
import widgets/dialog
import widgets/shortcuts
import widgets/toasts
import widgets/tooltips
import ./commands
import ./earlier
import ./hands
import ./sound
import ./views/masthead { Masthead }
import ./audio/speaker { BrowserSpeaker, Speaker }
import ./views/creatures { Fireflies }
import ./views/dock { Dock }
import ./views/sky { Sky }
import ./views/stage { Stage }

with Speaker = BrowserSpeaker {}

// No handler or task can go around the rule that a slack span never sounds.
claim never uses Speaker.play except [sound.play]

// An earlier web goes only if a newer one pushes it out, or the player removes it.
claim never uses earlier.erase except [earlier.add, earlier.remove]

// Looking ahead to where a web will rest is ten times as fast in Wasm.
const config = site.Config { wasm: ["site/src/rules/physics"] }

view Page() {
  var listener = shortcuts.Listener()

  fn press_key(event: KeyEvent) {
    Speaker.wake()

    // The list of scales counts as a text field, but nothing on this page is typed in.
    command = @listener.press(KeyEvent { ..event, in_text_field: false }, commands.keys) else return
    if not event.repeat or command is (:undo | :redo) { commands.run(command) }
  }

  <main
    class="dark"
    on.pointerdown={Speaker.wake()}
    on.pointerup={Speaker.wake()}
    on.contextmenu={hands.hear_context_menu(event)}
    on.keydown={press_key(event)}
  >
    <Sky/>
    <Fireflies/>
    <Stage/>
    <Masthead/>
    <Dock/>
    <dialog.ConfirmDialog/>
    <toasts.ToastList/>
    <tooltips.Tooltips/>
  </main>
}
