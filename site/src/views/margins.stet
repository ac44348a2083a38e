// The main chart, which has a lane for each model and the threshold down the middle.
import ../rules/axis { position, reach }
import ../rules/content { margin_of }
import ../rules/parts { Model }
import ../rules/ranking { verdict_for }
import ../state/brushing
import ../state/inspecting
import ../state/outlook
import ../state/picking
import ../wording { points, signed }
import ./brush { Brush, BrushControls }
import ./exposure { ExposedMark, ExposureKey, is_exposed_now }

pub view Margins() {
  <section class="panel margins" aria-label="Margins">
    <header>
      <h2>"Margin to the threshold"</h2>
      <p>"Points to spare. Drag to filter the charts, or click a model."</p>
    </header>
    <div class="chart">
      <Axis/>
      <div class="lanes">
        <div class="backdrop"></div>
        <ol>
          for model in outlook.lineup key model.name { <Lane model={model}/> }
        </ol>
        <Brush on.tap={open_lane(value)}/>
      </div>
      <BrushControls/>
    </div>
    <ExposureKey class="meaning"/>
  </section>
}

// The brush lies over the lanes, so it hears their clicks, and says how far down each one was.
fn open_lane(fraction: F64) {
  lane = (fraction * F64(outlook.lineup.size)).floor().to_int_clamped(0, outlook.lineup.size - 1)
  inspecting.open(outlook.lineup[lane])
}

view Axis() {
  <div class="axis" aria-hidden="true">
    for step in 0..=4 {
      tick = (step - 2) * reach / 2
      <span class.threshold={tick == 0} style.left="{position(tick * 100)}%">
        if tick == 0 { "{outlook.under.threshold}%" } else { {signed(tick)} }
      </span>
    }
  </div>
}

view Lane(model: Model) {
  live margin = margin_of(model, outlook.under)
  live supposed = margin_of(model, picking.supposed)

  <li class="lane {verdict_for(@margin).name}" class.outside={not brushing.span.has(@margin)}>
    <button class="plain name" on.click={inspecting.open(model)}>{model.name}</button>
    <div class="track">
      <span
        class="stem"
        style.left="{position(min(@margin, 0))}%"
        style.right="{100.0 - position(max(@margin, 0))}%"
      ></span>
      if @supposed != @margin { <Move from={@margin} to={@supposed}/> }
      <span class="dot" style.left="{position(@margin)}%"></span>
    </div>
    <span class="reading">
      if is_exposed_now(model) { <ExposedMark role="img" aria-label="Exposed"/> }
      <span class="margin">{points(@margin)}</span>
    </span>
  </li>
}

// Where a model would go if the picked suppliers' declarations changed.
view Move(from: Int, to: Int) {
  <div class="move {verdict_for(to).name}" class.crosses={(from < 0) != (to < 0)}>
    <span
      class="trail"
      style.left="{position(min(from, to))}%"
      style.right="{100.0 - position(max(from, to))}%"
    ></span>
    <span class="ghost-dot" style.left="{position(to)}%"></span>
  </div>
}
