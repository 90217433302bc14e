import widgets/dialog
import widgets/shortcuts
import ../commands

pub view Help(on.close) {
  <dialog.Dialog class="help" aria-label="How to play" on.close={on.close()}>
    <header>
      <h2>"How to play"</h2>
      <button class="primary" on.click={on.close()}>"Close"</button>
    </header>
    <div class="columns">
      <div class="stack wide">
        <p>
          <b>"Play. "</b>
          "Sweep across the silk. Short, tight spans sing high, and slack ones are silent. Pull a branch to bend its chord."
        </p>
        <p>
          <b>"Spin. "</b>
          "Drag between branches or threads. Each new thread lands on a note, unless it hangs slack, and pulls the others off theirs."
        </p>
        <p>
          <b>"Cut. "</b>
          "Drag across the silk, or click it. What's left finds a new pitch, and what nothing holds falls away."
        </p>
        <p>
          <b>"Tune. "</b>"The spider takes in or lets out each taut span until it's in the scale."
        </p>
        <p class="muted">
          "With no mouse, Tab to the web. The arrow keys move a pointer, and Space presses it or lets go. Hold Shift for small steps."
        </p>
      </div>
      <shortcuts.Sheet commands={commands.keys}/>
    </div>
  </dialog.Dialog>
}
