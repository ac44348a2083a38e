// Two tabs take turns with one plan, and are compared with a plain record of what each can undo.
import random { Rng }
import test_tabs { BrowserTab, css, open_tab }
import ../data/fleet { models }
import ../driving/random_steps { random_planning }
import ../driving/taking_steps { take_step }
import ../expectations/plan_panels { expect_plan }
import ../reference/choices { Choices }

with test_tabs

// `earlier` has what was chosen just before each change that this tab can still take back.
data Analyst { tab: BrowserTab, chosen: Choices = Choices {}, earlier: List<Choices> = [] }

fn offers_in(chosen: Choices) -> List<List<Int>> { models.map(model => chosen.offers_of(model)) }

fn Analyst.undo(edit self) {
  before = @earlier.pop() else return
  @tab.click("Undo")
  @chosen = Choices { ..@chosen, plan: before.plan, is_applied: before.is_applied }
}

fn Analyst.act(edit self, edit rng: Rng) {
  before = copy @chosen
  match rng.below(20) {
    0 => {
      @tab.reload()
      @chosen = Choices { plan: before.plan }
      @earlier = []
    }
    1 => take_step(@tab, edit @chosen, :month(rng.below(24)))
    2 => take_step(@tab, edit @chosen, :back_to_records)
    3..=7 => @undo()
    else => {
      take_step(@tab, edit @chosen, random_planning(edit rng))
      if offers_in(@chosen) != offers_in(before) { @earlier.push(before) }
    }
  }
}

fn Analyst.hear(edit self, other: Analyst) {
  if offers_in(@chosen) != offers_in(other.chosen) { @earlier = [] }
  @chosen.plan = other.chosen.plan
}

fn Analyst.expect_page(self) {
  expect_plan(@tab, @chosen)
  expect @tab.count(css("button:enabled", text: "Undo")) == min(1, @earlier.size)
}

test "whatever two tabs do, each can go back through just its own changes since the other's" {
  set_time_limit(5m)
  var rng = random.new(each(1..=3))
  var acting = Analyst { tab: open_tab("/") }, watching = Analyst { tab: open_tab("/") }
  for _ in 0..50 {
    if rng.chance(0.15) { (acting, watching) = (watching, acting) }
    acting.act(edit rng)
    watching.hear(acting)
    acting.expect_page()
    watching.expect_page()
  }

  while not acting.earlier.is_empty() {
    acting.undo()
    acting.expect_page()
  }
}
