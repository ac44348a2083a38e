// Two tabs take turns with one plan, and are compared with a plain record of what each can undo.
import random { Rng }
import test_tabs { BrowserTab, css, open_tab }
import ../data/fleet { models }
import ../driving/random_steps { random_planning }
import ../driving/taking_steps { take_step }
import ../expectations/plan_panels { expect_plan }
import ../reference/page_state { PageState }

with test_tabs

// `earlier` has what was chosen just before each change that this tab can still take back.
data Analyst { tab: BrowserTab, state: PageState = PageState {}, earlier: List<PageState> = [] }

fn offers_in(state: PageState) -> List<List<Int>> { models.map(model => state.offers_of(model)) }

fn Analyst.undo(edit self) {
  before = @earlier.pop() else return
  @tab.click("Undo")
  @state = PageState { ..@state, plan: before.plan, is_applied: before.is_applied }
}

fn Analyst.act(edit self, edit rng: Rng) {
  before = copy @state
  match rng.below(20) {
    0 => {
      @tab.reload()
      @state = PageState { plan: before.plan }
      @earlier = []
    }
    1 => take_step(@tab, edit @state, :month(rng.below(24)))
    2 => take_step(@tab, edit @state, :back_to_records)
    3..=7 => @undo()
    else => {
      take_step(@tab, edit @state, random_planning(edit rng))
      if offers_in(@state) != offers_in(before) { @earlier.push(before) }
    }
  }
}

fn Analyst.hear(edit self, other: Analyst) {
  if offers_in(@state) != offers_in(other.state) { @earlier = [] }
  @state.plan = other.state.plan
}

fn Analyst.expect_page(self) {
  expect_plan(@tab, @state)
  expect @tab.count(css("button:enabled", text: "Undo")) == min(1, @earlier.size)
}

test "whatever two tabs do, each can go back through just its own changes since the other's" {
  set_time_limit(5m)
  var rng = random.new(each(1..=3))
  var acting = Analyst { tab: open_tab("/") }, watching = Analyst { tab: open_tab("/") }
  for _ in 0..50 {
    if rng.chance(0.15) { (acting, watching) = (watching, acting) }
    acting.act(edit rng)
    watching.hear(acting)
    acting.expect_page()
    watching.expect_page()
  }

  while not acting.earlier.is_empty() {
    acting.undo()
    acting.expect_page()
  }
}
