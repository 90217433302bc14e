// A harp of spider silk, which the player spins between two trees.
import ./audio/speaker { BrowserSpeaker, Speaker }
import ./views/dock { Dock }
import ./views/sky { Sky }
import ./views/stage { Stage }

with Speaker = BrowserSpeaker {}

view Page() {
  <main
    class="dark"
    on.pointerdown={Speaker.wake()}
    on.pointerup={Speaker.wake()}
    on.keydown={Speaker.wake()}
  >
    <Sky/>
    <Stage/>
    <header><h1>"Spider Silk Harp"</h1></header>
    <Dock/>
  </main>
}
