// The brush that lies over the lanes, and the controls under them.
import ../rules/axis { position, reach }
import ../rules/band { Band, Grip, spot_at, whole }
import ../state/brushing { BrushSlider, nearest }
import ../state/outlook
import ../wording { signed }

// A press that wanders fewer pixels than this is still a click. A mouse is the steadiest.
fn slack(event: PointerEvent) -> F64 {
  if event.touch or event.pen { 10.0 } else { 4.0 }
}

data Drag { pointer: Int, grip: Grip, start_x: F64, before: Band }

pub view Brush(on.tap: F64) {
  var drag: Drag? = none
  var has_moved = false

  fn press(event: PointerEvent) {
    if event.button != 0 or @drag is not none { return }
    grip = brushing.span.grip(spot_at(event.x / event.width))
    @drag = Drag { pointer: event.id, grip, start_x: event.x, before: brushing.span }
    @has_moved = false
  }

  fn move(event: PointerEvent) {
    held = copy (@drag else return)
    if held.pointer != event.id { return }
    if not @has_moved and (event.x - held.start_x).abs() < slack(event) { return }
    @has_moved = true
    brushing.set(held.grip.dragged(spot_at(event.x / event.width)))
  }

  fn release(event: PointerEvent) {
    if @drag?.pointer != event.id { return }

    // A band with no width would hide every model.
    if @has_moved and brushing.span.low == brushing.span.high { cancel() }
    @drag = none
  }

  fn cancel() {
    if @drag.take() is some(held) { brushing.set(held.before) }
  }

  <div
    class="brush"
    role="presentation"
    tabindex="-1"
    on.pointerdown={press(event)}
    on.pointermove={move(event)}
    on.pointerup={release(event)}
    on.click={if not @has_moved { on.tap(event.y / event.height) }}
    on.pointercancel={cancel()}
    on.keydown.escape={cancel()}
  >
    if brushing.span != whole {
      <div
        class="band"
        style.left="{position(brushing.span.low * 100)}%"
        style.right="{100.0 - position(brushing.span.high * 100)}%"
      ></div>
    }
  </div>
}

pub view BrushControls() {
  live share = F64(brushing.span.high - brushing.span.low) / F64(2 * reach)

  <div class="slider" style.--band-share={@share}><BrushSlider/></div>
  <div class="controls">
    <p class="brushed" role="status">
      <strong>"{brushing.brushed.size} of {outlook.lineup.size} models"</strong>
      if brushing.span != whole {
        ", {signed(brushing.span.low)} to {signed(brushing.span.high)}"
      }
    </p>
    <div class="segmented" role="group" aria-label="Brush presets">
      <Preset label="Nearest" span={nearest}/>
      <Preset label="Failing" span={Band { ..whole, high: 0 }}/>
      <Preset label="All" span={whole}/>
    </div>
  </div>
}

view Preset(label: Str, span: Band) {
  <button class="small" aria-pressed={brushing.span == span} on.click={brushing.set(span)}>
    {label}
  </button>
}
