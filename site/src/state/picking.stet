// The suppliers whose declarations the analyst is asking about.
import ../rules/inquiry { Inquiry }
import ./outlook

pub var picked = List<Text>()

pub live asked = Inquiry(outlook.under, @picked)
pub live is_withdrawing = @asked.is_withdrawing
pub live supposed = @asked.supposed()

pub live who = if @picked is [only] { only } else { "{@picked.size} suppliers" }
pub live question = if @is_withdrawing { "Without {@who}" } else { "If {@who} declared" }

// A second click on the only supplier that's picked lets go of it.
pub fn pick_only(supplier: Str) {
  @picked = if @picked == [supplier] { [] } else { [supplier] }
  show_impact()
}

pub fn pick_all(suppliers: List<Text>) {
  @picked = suppliers
  show_impact()
}

// The panel may be off the screen, as it is on a phone.
action show_impact() {
  restart if running

  await next_draw()
  if not @picked.is_empty() { Window.scroll_into_view("impact") }
}

pub fn include(supplier: Str, is_included: Bool) {
  @picked.retain(other => other != supplier)
  if is_included { @picked.push(supplier) }
}

pub fn clear() { @picked = [] }
