// The controls along the bottom of the window.
import icons { Icon }
import ../hands { Tool }
import ../narrator

pub view Dock() {
  <footer class="dock">
    <p class="remark" role="status">{narrator.remark else hands.tool.hint}</p>
    <div class="controls">
      <div class="tools" role="group" aria-label="Tool">
        for tool in Tool.all { <ToolButton tool={tool}/> }
      </div>
    </div>
  </footer>
}

view ToolButton(tool: Tool) {
  live icon = match tool {
    :play => icons.music
    :spin => icons.spline
    :cut => icons.scissors
  }

  <button class="ghost" aria-pressed={hands.tool == tool} on.click={hands.choose(tool)}>
    <Icon name={@icon}/>
    {tool.label}
  </button>
}
