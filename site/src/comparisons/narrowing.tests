// No brush, filter or search changes a verdict. This compares the page with itself, so it holds
// whatever the plain calculation says.
import random
import test_tabs { BrowserTab, css, open_tab }
import ../data/fleet { models }
import ../driving/random_steps { random_narrowing }
import ../driving/sheet { open_sheet }
import ../driving/taking_steps { take_step }
import ../reference/page_state { PageState }
import ../reference/steps { Step }
import ../rules/agreement { Country }

with test_tabs

// All that's judged on whole cars and on the whole fleet.
fn verdicts(tab: BrowserTab) -> List<Text> {
  selectors: List<Text> = [
    ".figures", ".lane", ".lane.failing", ".lane.on_edge", ".lane:has(.crosses)",
    ".impact .total strong", ".impact .cars", ".watchlist", ".lane:has([aria-label='Exposed'])",
  ]
  selectors.flat_map(selector => tab.texts(css(selector)))
}

fn sheet(tab: BrowserTab) -> List<Text> {
  open_sheet(tab, "Avocet Hybrid")
  shown = tab.texts(css("dialog :is(.top, .facts, .half)"))
  tab.click("Close")
  shown
}

// Each country and each component is chosen in turn, and then they're mixed with the brush.
fn narrowings() -> List<Step> {
  components = Set.of(models.flat_map(model => model.components.map(item => Text(item.title()))))
  var steps: List<Step> = [:brush(-20, 20)], rng = random.new(1)
  for country in Country.all { steps.push(:country(country.label)) }
  steps.push(:country("Japan"))
  for component in components { steps.push(:component(component)) }
  for _ in 0..20 { steps.push(random_narrowing(edit rng)) }
  steps
}

const settings: List<List<Step>> = [
  [:pick("Vistula Cells")],
  [:month(14), :threshold(72), :chase(false)],
  [
    :month(3), :shift(:yen, 15), :shift(:zloty, -10), :include("Kalix Cathode"),
    :include("Saale Steel"),
  ],
]

test "no brush, filter or search changes a verdict, in any month or what-if" {
  set_time_limit(5m)
  tab = open_tab("/")
  var state = PageState {}
  for step in settings[each(0..settings.size)] { take_step(tab, edit state, step) }
  expect tab.count(css(".impact .turned li")) > 0
  (before, sheet_before) = (verdicts(tab), sheet(tab))

  for at, step in narrowings() {
    take_step(tab, edit state, step)
    expect verdicts(tab) == before
    if at % 8 == 7 { expect sheet(tab) == sheet_before }
  }
}
