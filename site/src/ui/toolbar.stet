// The choice of ice or the broom, and the buttons that change the pace and the view.
import icons { Icon }
import ../play
import ../ring { Ice }
import ./actions { Action, is_on, perform }
import ./tint { tint }

pub view Toolbar() {
  <div class="panel tools">
    <div role="group" aria-label="Ice to pour, or the broom">
      for ice in Ice.all {
        <Tool action={:choose(ice)}>
          <span class="swatch" style.color="{tint(ice.color)}"></span>
        </Tool>
      }
      <Tool action={:broom}><Icon name={icons.brush_cleaning}/></Tool>
    </div>
    <div role="group" aria-label="Time and view">
      <Tool action={:pause}><Icon name={icons.pause}/></Tool>
      <Tool action={:hurry}><Icon name={icons.fast_forward}/></Tool>
      <Tool action={:look_down}><Icon name={icons.target}/></Tool>
      <Tool action={:label}><Icon name={icons.tag}/></Tool>
      <Tool action={:comets}><Icon name={icons.sparkles}/></Tool>
    </div>
    <div role="group" aria-label="Begin again">
      <Tool action={:empty}><Icon name={icons.eraser}/></Tool>
      <Tool action={:start_over}><Icon name={icons.rotate_ccw}/></Tool>
    </div>
  </div>
}

view Tool(action: Action, children: view()) {
  live command = actions.command(action)

  <button
    class="ghost icon"
    aria-label={@command.label}
    aria-pressed={is_on(action, play.settings)}
    data-tip={@command.label}
    data-tip-keys={@command.keys}
    on.click={perform(action)}
  >
    children()
  </button>
}
