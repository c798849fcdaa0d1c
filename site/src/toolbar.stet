// The controls along the bottom of the window.
import icons { Drawing, Icon }
import ./input { Tool }
import ./keys
import ./world { first_flow }

// In cubic meters a day.
const greatest_flow = 800
var flow: Size = first_flow / 1000

fn icon_of(tool: Tool) -> Drawing {
  match tool {
    :touch => icons.pointer
    :spring => icons.droplet
    :raise => icons.arrow_up_from_line
    :lower => icons.arrow_down_to_line
    :flatten => icons.fold_vertical
  }
}

fn set_flow(chosen: Size) {
  @flow = chosen
  input.send(:set_flow(chosen * 1000))
}

// A bare mountain needs a spring before anything will happen.
fn start_over() {
  input.send(:new_mountain)
  input.choose(:spring)
}

pub view Toolbar(shows_waiting_stakes: Bool) {
  <footer>
    <p id="keys">"The arrows move the crosshair. Press Enter to tap, or hold it to drag."</p>
    <div role="status">
      if shows_waiting_stakes {
        <p id="waiting">
          "Stakes are waiting for water."
          if @flow < greatest_flow { " Turn the flow up." }
        </p>
      }
    </div>
    <p id="hint">{input.tool.hint}</p>
    <div class="panel">
      <div class="tools" role="group" aria-label="Tools">
        for tool in Tool.all {
          <button class="ghost" aria-pressed={input.tool == tool} on.click={input.choose(tool)}>
            <Icon name={icon_of(tool)}/>
            {tool.label}
          </button>
        }
      </div>
      <label>
        <span>"Each spring: {@flow} m³ a day"</span>
        <input
          type="range"
          aria-label="Flow"
          min="20"
          max={greatest_flow}
          step="20"
          value={@flow}
          on.input={set_flow(value)}
          on.keydown={keys.keep_arrows(event)}
        />
      </label>
      <button class="ghost" on.click={start_over()}>
        <Icon name={icons.mountain}/>"New mountain"
      </button>
    </div>
  </footer>
}
