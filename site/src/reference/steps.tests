// What an analyst can do on the page, and what each step does to the plain record.
import ../data/fleet { models }
import ../rules/money { Currency }
import ./choices { Choices }
import ./sourcing { after_click, best_choice }

pub type Step =
  | month(index: Int)
  | threshold(percent: Int)
  | shift(Currency, percent: Int)
  | back_to_records
  | brush(low: Int, high: Int)
  | country(Text)
  | component(Text)
  | search(Text)
  | pick(supplier: Text)
  | include(supplier: Text)
  | chase(is_ending: Bool)
  | close_impact
  | offer(model: Int, number: Int)
  | cushion(points: Int)
  | find_plan
  | clear_plan
  | switch_plan

pub fn record(edit chosen: Choices, step: Step) {
  match step {
    :month(month) => chosen.month = month
    :threshold(threshold) => chosen.threshold = threshold
    :shift(currency, shift) => chosen.shifts[Int(currency)] = shift
    :back_to_records => {
      chosen.threshold = 75
      chosen.shifts.fill(0)
      chosen.is_applied = false
    }
    :brush(low, high) => {
      chosen.low = low
      chosen.high = high
    }
    :country(label) => chosen.country = toggled(chosen.country, label)
    :component(label) => chosen.component = toggled(chosen.component, label)
    :search(words) => chosen.search = words
    :pick(supplier) => chosen.picked = if chosen.picked == [supplier] { [] } else { [supplier] }
    :include(supplier) => {
      others = chosen.picked.filter(other => other != supplier)
      chosen.picked = if chosen.picked.has(supplier) { others } else { others + [supplier] }
    }
    :chase(is_ending) => chosen.picked = chosen.to_chase(is_ending)
    :close_impact => chosen.picked = []
    :offer(at, number) => {
      if not chosen.offers_of(models[at]).has(number) { chosen.is_applied = true }
      chosen.plan[models[at].name] = after_click(chosen.offers_of(models[at]), number)
    }
    :cushion(points) => chosen.cushion = points
    :find_plan => {
      world = chosen.world()
      chosen.plan = Map.of(models, model => (model.name, best_choice(world, model, chosen.cushion)))
      chosen.is_applied = true
    }
    :clear_plan => {
      chosen.plan = Map()
      chosen.is_applied = false
    }
    :switch_plan => chosen.is_applied = not chosen.is_applied
  }
}

fn toggled(filter: Text?, label: Text) -> Text? {
  if filter == label { none } else { label }
}
