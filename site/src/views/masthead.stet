// The title, and the controls beside it.
import icons
import widgets/menus
import ../commands
import ../keeping
import ../rules/patterns { Pattern }
import ../sound
import ./buttons { IconButton }
import ./earlier_webs { EarlierWebs }
import ./help { Help }

pub view Masthead() {
  var shows_help = false
  var shows_earlier_webs = false

  <header>
    <h1>"Spider Silk Harp"</h1>
    <div class="actions">
      <menus.Menu class="ghost">
        view label() { "New web" }
        for pattern in Pattern.all {
          <menus.MenuItem on.click={commands.run(:weave(pattern))}>{pattern.label}</menus.MenuItem>
        }
        <hr/>
        <menus.MenuItem on.click={@shows_earlier_webs = true}>"Earlier webs"</menus.MenuItem>
      </menus.Menu>
      <IconButton label="Copy a link" icon={icons.link} on.click={keeping.copy_link()}/>
      <IconButton
        label="Mute"
        icon={if sound.is_muted { icons.volume_x } else { icons.volume_2 }}
        aria-pressed={sound.is_muted}
        on.click={commands.run(:mute)}
      />
      <IconButton
        label="How to play"
        icon={icons.circle_question_mark}
        on.click={@shows_help = true}
      />
    </div>
  </header>
  if @shows_earlier_webs { <EarlierWebs on.close={@shows_earlier_webs = false}/> }
  if @shows_help { <Help on.close={@shows_help = false}/> }
}
