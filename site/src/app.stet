// A harp of spider silk, which the player spins between two trees.
import ./views/sky { Sky }
import ./views/stage { Stage }

view Page() {
  <main class="dark">
    <Sky/>
    <Stage/>
    <header><h1>"Spider Silk Harp"</h1></header>
  </main>
}
