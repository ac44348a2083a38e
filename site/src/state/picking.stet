// The suppliers whose declarations the analyst is asking about.
import ../data/suppliers { is_abroad }
import ../rules/inquiry { Inquiry }
import ../wording { who }
import ./outlook

pub var picked = List<Text>()

// A supplier abroad can't declare, so it's never supposed to.
live in_region = @picked.filter(name => not is_abroad(name))

pub live asked = Inquiry(outlook.under, @in_region)
pub live is_withdrawing = @asked.is_withdrawing
pub live supposed = @asked.supposed()

live affected = @asked.affected(@picked)

// There's none if nobody is picked, or they're all abroad.
pub live question: Text? = if @affected.is_empty() {
  none
} else if @is_withdrawing {
  "Without {who(@affected)}"
} else {
  "If {who(@affected)} declared"
}

// A second click on the only supplier that's picked lets go of it.
pub fn pick_only(supplier: Str) {
  @picked = if @picked == [supplier] { [] } else { [supplier] }
  show_impact()
}

pub fn pick_all(suppliers: List<Text>) {
  @picked = suppliers
  show_impact()
}

// The panel may be off the screen, as it is on a phone.
action show_impact() {
  restart if running

  await next_draw()
  if not @picked.is_empty() { Window.scroll_into_view("impact") }
}

pub fn include(supplier: Str, is_included: Bool) {
  @picked.retain(other => other != supplier)
  if is_included { @picked.push(supplier) }
}

pub fn clear() { @picked = [] }
