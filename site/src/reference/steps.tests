// What an analyst can do on the page, and what each step does to the plain record.
import ../data/fleet { models }
import ../rules/money { Currency }
import ./page_state { Earlier, PageState }
import ./sourcing { after_click, best_choice }

pub type Step =
  | month(index: Int)
  | threshold(percent: Int)
  | shift(Currency, percent: Int)
  | back_to_records
  | brush(low: Int, high: Int)
  | country(Text)
  | component(Text)
  | search(Text)
  | pick(supplier: Text)
  | include(supplier: Text)
  | chase(is_ending: Bool)
  | close_impact
  | offer(model: Int, number: Int)
  | cushion(points: Int)
  | find_plan
  | clear_plan
  | switch_plan
  | undo
  | reload

pub fn record(edit state: PageState, step: Step) {
  before = copy state
  match step {
    :month(month) => state.month = month
    :threshold(threshold) => state.threshold = threshold
    :shift(currency, shift) => state.shifts[Int(currency)] = shift
    :back_to_records => {
      state.threshold = 75
      state.shifts.fill(0)
      state.is_applied = false
    }
    :brush(low, high) => {
      state.low = low
      state.high = high
    }
    :country(label) => state.country = toggled(state.country, label)
    :component(label) => state.component = toggled(state.component, label)
    :search(words) => state.search = words
    :pick(supplier) => state.picked = if state.picked == [supplier] { [] } else { [supplier] }
    :include(supplier) => {
      others = state.picked.filter(other => other != supplier)
      state.picked = if state.picked.has(supplier) { others } else { others + [supplier] }
    }
    :chase(is_ending) => state.picked = state.to_chase(is_ending)
    :close_impact => state.picked = []
    :offer(at, number) => {
      if not state.offers_of(models[at]).has(number) { state.is_applied = true }
      state.plan[models[at].name] = after_click(state.offers_of(models[at]), number)
    }
    :cushion(points) => state.cushion = points
    :find_plan => {
      world = state.world()
      state.plan = Map.of(models, model => (model.name, best_choice(world, model, state.cushion)))
      state.is_applied = true
    }
    :clear_plan => {
      state.plan = Map()
      state.is_applied = false
    }
    :switch_plan => state.is_applied = not state.is_applied
    :undo => {
      earlier = state.undoable.pop() else panic("Undo is disabled")
      state.plan = earlier.plan
      state.is_applied = earlier.is_applied
    }
    :reload => state = PageState { plan: before.plan }
  }

  if step is not :undo and not state.has_same_plan(before) {
    state.undoable.push(Earlier { plan: before.plan, is_applied: before.is_applied })
  }
}

// What a tab makes of another's step.
pub fn hear(edit state: PageState, other: PageState) {
  if not state.has_same_plan(other) { state.undoable = [] }
  state.plan = other.plan
}

fn toggled(filter: Text?, label: Text) -> Text? {
  if filter == label { none } else { label }
}
