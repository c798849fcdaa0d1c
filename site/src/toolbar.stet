// The controls along the bottom of the window.
import icons { Drawing, Icon }
import uploads
import ./files
import ./input { Tool }
import ./slider { Slider }

fn icon_of(tool: Tool) -> Drawing {
  match tool {
    :touch => icons.pointer
    :spring => icons.droplet
    :raise => icons.arrow_up_from_line
    :lower => icons.arrow_down_to_line
    :flatten => icons.fold_vertical
  }
}

// A bare mountain needs a spring before anything will happen. Choosing the tool ends any press, so
// that comes first.
fn start_over() {
  input.choose(:spring)
  input.send(:new_mountain)
}

// Enter turns it as well as Space, since Enter presses every other control.
view SpareSwitch() {
  <label id="spare">
    <input
      type="checkbox"
      role="switch"
      checked={input.spares_fields}
      on.change={input.set_spares_fields(checked)}
      on.keydown.enter={if not event.repeat { input.set_spares_fields(not input.spares_fields) }}
    />
    "Spare the fields"
  </label>
}

pub view Toolbar(shows_waiting_stakes: Bool, can_undo: Bool, can_redo: Bool) {
  <footer>
    <p id="keys">"The arrows move the crosshair. Press Enter to tap, or hold it to drag."</p>
    <div role="status">
      if shows_waiting_stakes {
        <p id="waiting">
          "Stakes are waiting for water."
          if slider.flow < slider.greatest_flow { " Turn the flow up." }
        </p>
      }
    </div>
    <p id="hint">{input.tool.hint}</p>
    if input.tool.brush is not none { <SpareSwitch/> }
    <div class="panel">
      <div class="tools" role="group" aria-label="Tools">
        for tool in Tool.all {
          <button class="ghost" aria-pressed={input.tool == tool} on.click={input.choose(tool)}>
            <Icon name={icon_of(tool)}/>
            {tool.label}
          </button>
        }
      </div>
      <Slider/>
      <div class="actions">
        <button
          class="ghost icon"
          aria-label="Undo"
          title="Undo"
          disabled={not can_undo}
          on.click={input.undo()}
        >
          <Icon name={icons.undo_2}/>
        </button>
        <button
          class="ghost icon"
          aria-label="Redo"
          title="Redo"
          disabled={not can_redo}
          on.click={input.ask(:redo)}
        >
          <Icon name={icons.redo_2}/>
        </button>
      </div>
      <div class="actions">
        <button class="ghost" on.click={start_over()}>
          <Icon name={icons.mountain}/>"New mountain"
        </button>
        <button class="ghost" title="Save" on.click={files.ask_to_save()}>
          <Icon name={icons.download}/><span class="optional-label">"Save"</span>
        </button>
        <uploads.FileButton
          class="ghost"
          title="Open"
          multiple={false}
          on.files={for file in value { files.open(file) }}
        >
          <Icon name={icons.folder_open}/><span class="optional-label">"Open"</span>
        </uploads.FileButton>
      </div>
    </div>
  </footer>
}
