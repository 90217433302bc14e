import icons
import storage
import widgets/dialog
import ../commands
import ../earlier { Entry, most_entries }
import ../rules/piece { Piece }
import ../session
import ./buttons { IconButton }
import ./picture { Thumbnail }

fn label(entry: Entry) -> Text {
  "{entry.summary.scale.label}, {entry.summary.spans.with_noun("span", "spans")}"
}

pub view EarlierWebs(on.close) {
  var entries = earlier.entries()
  live other_tabs = storage.watch(earlier.key_prefix, on.outside_change: read_again())

  fn read_again() { @entries = earlier.entries() }

  // A tab that the browser has frozen doesn't hear the others.
  task read_on_waking {
    loop {
      await Window.wait_for(["visibilitychange"])
      read_again()
    }
  }

  fn choose(entry: Entry) {
    commands.run(:reopen(Piece.parse(entry.link) else panic("only a web that reads is listed")))
    on.close()
  }

  action ask_to_remove(entry: Entry) {
    skip if running

    is_sure = await dialog.confirm(
      "Remove this earlier web?",
      detail: "{label(entry)}. This can't be undone.",
      accept: "Remove",
      is_destructive: true,
    )
    if not is_sure { return }
    earlier.remove(entry.link)

    // That may have made room.
    if session.has_unlisted { session.list_and_save() }
    read_again()
  }

  <dialog.Dialog class="earlier" aria-label="Earlier webs" on.close={on.close()}>
    <header>
      <h2>"Earlier webs"</h2>
      <button class="primary" on.click={on.close()}>"Close"</button>
    </header>
    <p class="muted">
      "This browser keeps the last {most_entries} webs that you replaced, with the newest first."
    </p>
    if @entries.is_empty() {
      <p class="empty">
        "When you start a new web, or change a friend's, the one that you had made will appear here."
      </p>
    }
    <ol tabindex="-1">
      for entry in @entries {
        <li>
          <button class="plain entry" on.click={choose(entry)}>
            <Thumbnail picture={entry.picture}/>
            <b>"{entry.summary.scale.label} "</b>
            <small class="muted">{entry.summary.spans.with_noun("span", "spans")}</small>
          </button>
          <IconButton
            label="Remove {label(entry)}"
            icon={icons.trash_2}
            on.click={ask_to_remove(entry)}
          />
        </li>
      }
    </ol>
  </dialog.Dialog>
}
