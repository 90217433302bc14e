// The controls along the bottom of the window.
import icons { Icon }
import ../hands { Tool }
import ../narrator
import ../audio/speaker
import ../commands
import ../rules/notes { Scale }
import ../scene
import ../session
import ../sound
import ../tools/tidy
import ../tools/tune
import ./buttons { IconButton }

live hint: Text = if scene.harp.web.spans.is_empty() and hands.tool != :spin {
  "The branches are bare. Choose Spin to cast the first thread."
} else {
  hands.tool.hint
}

pub view Dock() {
  <footer class="dock">
    <div class="messages">
      if session.has_unlisted {
        <p class="notice unsaved" role="alert">
          <b>"Your changes couldn't be saved on this device."</b>
          "The web that you replaced couldn't be added to Earlier webs, so it's still the saved one."
        </p>
      }
      match speaker.power {
        :asleep => <p class="notice">
          <Icon name={icons.volume_2}/>"Click or tap anywhere for sound"
        </p>
        :unavailable => <p class="notice">
          <Icon name={icons.volume_x}/>"This browser can't make the harp's sound here"
        </p>
        :awake => {}
      }
      <p class="remark" role="status">{narrator.remark else @hint}</p>
    </div>
    <div class="controls">
      <div class="tools" role="group" aria-label="Tool">
        for tool in Tool.all { <ToolButton tool={tool}/> }
      </div>
      <div>
        <button
          class="ghost"
          data-tip="Let the rain play the web"
          aria-pressed={sound.rain.is_falling}
          on.click={commands.run(:rain)}
        >
          <Icon name={icons.cloud_drizzle}/>
          "Rain"
        </button>
      </div>
      <Tuner/>
      <div>
        <IconButton
          label="Tidy loose ends"
          icon={icons.brush_cleaning}
          disabled={not tidy.has_work}
          on.click={commands.run(:tidy)}
        />
        <IconButton
          label="Undo"
          icon={icons.undo_2}
          disabled={not session.history.can_undo()}
          on.click={commands.run(:undo)}
        />
        <IconButton
          label="Redo"
          icon={icons.redo_2}
          disabled={not session.history.can_redo()}
          on.click={commands.run(:redo)}
        />
      </div>
    </div>
  </footer>
}

view Tuner() {
  <div class="tuner">
    <select aria-label="Scale" value={session.scale} on.change={commands.run(:choose_scale(value))}>
      for scale in Scale.all { <option value={scale.name}>{scale.label}</option> }
    </select>
    <button
      class="ghost tune"
      data-tip="Take in slack silk, and bring every taut span to a note of the scale"
      disabled={not tune.has_work}
      on.click={commands.run(:tune)}
    >
      if not tune.has_work {
        "In tune"
      } else if tune.out_of_tune == 0 {
        "Take in"
      } else {
        "Tune "
        <span class="badge primary">"{tune.out_of_tune}"</span>
      }
    </button>
  </div>
}

view ToolButton(tool: Tool) {
  live icon = match tool {
    :play => icons.music
    :spin => icons.spline
    :cut => icons.scissors
    :reel => icons.spool
  }

  <button class="ghost" aria-pressed={hands.tool == tool} on.click={commands.run(:choose(tool))}>
    <Icon name={@icon}/>
    {tool.label}
  </button>
}
