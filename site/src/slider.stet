// The slider for the springs' flow, which also says when a move of it is over.
import ./input
import ./keys
import ./limits
import ./world { first_flow }

// In cubic meters a day.
const flow_step = limits.flow_step / 1000
pub const greatest_flow = limits.greatest_flow / 1000
pub var flow: Size = first_flow / 1000

var is_dragged = false

// The browser goes on with a drag until its slider is replaced, so this is the slider's key.
var drags_cut_short = 0

// The world has the last word, since its work may have been replaced.
pub fn show(liters: Size) { @flow = liters / 1000 }

fn set_flow(chosen: Size) {
  @flow = chosen
  input.send(:set_flow(chosen * 1000))
  if not @is_dragged { end_after_pause() }
}

// Key presses under a second apart are one step.
action end_after_pause() {
  restart if running

  await sleep(1s)
  input.ask(:end(:slide))
}

// A press at the end of the scale moves nothing, but it isn't a pause.
fn press_key(event: KeyEvent) {
  keys.keep_arrows(event)
  is_for_slider =
    event.key.starts_with("Arrow") or event.key is "Home" | "End" | "PageUp" | "PageDown"
  if is_for_slider and end_after_pause.running { end_after_pause() }
}

fn set_dragged(is_dragged: Bool) {
  @is_dragged = is_dragged
  end_slide()
}

fn end_slide() {
  end_after_pause.stop()
  input.ask(:end(:slide))
}

pub fn cut_drag_short() {
  if not @is_dragged { return }
  set_dragged(false)
  @drags_cut_short += 1
  Window.focus("flow")
}

pub view Slider() {
  <label>
    <span>"Each spring: {@flow} m³ a day"</span>
    <input
      id="flow"
      key={@drags_cut_short}
      type="range"
      aria-label="Flow"
      min={flow_step}
      max={greatest_flow}
      step={flow_step}
      value={@flow}
      on.input={set_flow(value)}
      on.keydown={press_key(event)}
      on.pointerdown={if event.button == 0 { set_dragged(true) }}
      on.pointerup={set_dragged(false)}
      on.pointercancel={set_dragged(false)}
      on.blur={if not @is_dragged { end_slide() }}
    />
  </label>
}
