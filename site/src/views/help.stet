import widgets/dialog
import widgets/shortcuts
import ../commands

pub view Help(on.close) {
  <dialog.Dialog class="help" aria-label="How to play" on.close={on.close()}>
    <header>
      <h2>"How to play"</h2>
      <button class="primary" on.click={on.close()}>"Close"</button>
    </header>
    <div class="columns">
      <div class="stack wide">
        <p>
          <b>"Play. "</b>
          "Sweep across the silk. Short, tight spans sing high, and slack ones are silent. Pull a branch to bend its chord."
        </p>
        <p>
          <b>"Spin. "</b>
          "Drag between branches or threads. Each new thread lands on a note, unless it hangs slack, and pulls the others off theirs."
        </p>
        <p>
          <b>"Cut. "</b>
          "Drag across the silk, or click it. What's left finds a new pitch, and what nothing holds falls away."
        </p>
        <p>
          <b>"Reel. "</b>
          "Press on a span, and drag up to take silk in or down to let it out, a note at a time. Slack silk can be taken in too."
        </p>
        <p>
          <b>"Beads. "</b>
          "A reeled span wears a bead of dew, which remembers its note. With Reel, click a span to put a bead on or take it off. Tying onto a span or cutting it loses its bead."
        </p>
        <p>
          <b>"Tune. "</b>
          "The spider takes in or lets out each taut span until it's in the scale, and on its bead's note if it has one. It also takes in slack spans where it can, each to the lowest note that it can hold. Choosing a scale takes nothing in."
        </p>
        <p class="muted">
          "With no mouse, Tab to the web. The arrow keys move a pointer, and Space presses it or lets go. Hold Shift for small steps. While it reels, each Up or Down is a note."
        </p>
      </div>
      <shortcuts.Sheet commands={commands.keys}/>
    </div>
  </dialog.Dialog>
}
