// Two tabs take turns with one plan, and are compared with a plain record of what each can undo.
import random
import test_tabs { BrowserTab, open_tab }
import ../driving/random_steps { random_undoing }
import ../driving/taking_steps { take_step }
import ../expectations/plan_panels { expect_plan }
import ../reference/page_state { PageState }
import ../reference/steps { hear }

with test_tabs

data Analyst { tab: BrowserTab, state: PageState = PageState {} }

test "whatever two tabs do, each can go back through just its own changes since the other's" {
  set_time_limit(5m)
  var rng = random.new(each(1..=3))
  var acting = Analyst { tab: open_tab("/") }, watching = Analyst { tab: open_tab("/") }
  for _ in 0..50 {
    if rng.chance(0.15) { (acting, watching) = (watching, acting) }
    take_step(acting.tab, edit acting.state, random_undoing(edit rng))
    hear(edit watching.state, acting.state)
    expect_plan(acting.tab, acting.state)
    expect_plan(watching.tab, watching.state)
  }

  while not acting.state.undoable.is_empty() {
    take_step(acting.tab, edit acting.state, :undo)
    expect_plan(acting.tab, acting.state)
  }
}
