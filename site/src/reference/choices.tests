// What an analyst can do on the page, and a plain record of what they've chosen so far.
import random { Rng }
import test_tabs { BrowserTab, css }
import ../data/fleet { models }
import ../data/rates { months }
import ../data/suppliers { Supplier }
import ../driving/reading { offer_tick }
import ../driving/sheet { open_sheet }
import ../rules/agreement { Country }
import ../rules/money { Currency }
import ../rules/parts { Model }
import ./calculation { World, is_covered, months_after, region, world_in }
import ./sourcing { after_click, best_choice, built_with, open_numbers }

pub type Step =
  | month(index: Int)
  | threshold(percent: Int)
  | shift(Currency, percent: Int)
  | back_to_records
  | brush(low: Int, high: Int)
  | country(Text)
  | component(Text)
  | search(Text)
  | pick(supplier: Text)
  | tick(supplier: Text)
  | chase(is_ending: Bool)
  | close_impact
  | offer(model: Int, number: Int)
  | cushion(points: Int)
  | find_plan
  | clear_plan
  | switch_plan

// The defaults are how the page opens.
pub data Choices {
  month: Int = 23,
  threshold: Int = 75,
  shifts: [Int; 9] = [0; 9],
  low: Int = -3,
  high: Int = 3,
  country: Text? = none,
  component: Text? = none,
  search: Text = "",
  picked: List<Text> = [],
  plan: Map<Text, List<Int>> = Map(),
  is_applied: Bool = false,
  cushion: Int = 0,
}

pub fn Choices.is_supposing(self) -> Bool {
  @is_applied or @threshold != 75 or @shifts.any(shift => shift != 0)
}

pub fn Choices.world(self) -> World { @world_in(@month) }

pub fn Choices.world_in(self, month: Int) -> World { world_in(month, @shifts, @threshold) }

pub fn Choices.offers_of(self, model: Model) -> List<Int> { @plan.get(model.name) else [] }

pub fn Choices.planned(self, model: Model) -> Model { built_with(model, @offers_of(model)) }

// The car that the page's figures are for.
pub fn Choices.car(self, model: Model) -> Model {
  if @is_applied { @planned(model) } else { model }
}

pub fn Choices.cars(self) -> List<Model> { models.map(model => @car(model)) }

pub fn Choices.lineup(self) -> List<Model> {
  world = @world()
  @cars().sorted_by(model => world.margin(model))
}

// At an end of the axis, the brush also has the margins beyond it.
pub fn Choices.brushed(self) -> List<Model> {
  world = @world()
  @lineup().filter(model => {
    points = world.margin(model).floor_div(100)
    (points >= @low or @low == -20) and (points < @high or @high == 20)
  })
}

// Tries every place on every slider, as an analyst could. The euro comes first, and has none.
pub fn Choices.is_exposed(self, car: Model) -> Bool {
  if @world().margin(car) < 200 { return false }
  for slider in 1..9 {
    for place in -20..=20 {
      if (place - @shifts[slider]).abs() > 5 { continue }
      var shifts = @shifts
      shifts[slider] = place
      if not world_in(@month, shifts, @threshold).is_free(car) { return true }
    }
  }

  false
}

pub fn Choices.is_withdrawing(self) -> Bool {
  world = @world()
  world.without(@picked).declared.size < world.declared.size
}

// The world in which the picked suppliers' declarations have changed.
pub fn Choices.supposed(self) -> World {
  if @is_withdrawing() { @world().without(@picked) } else { @world().including(@picked) }
}

// The suppliers in one of the watchlist's two groups.
pub fn Choices.to_chase(self, is_ending: Bool) -> List<Text> {
  world = @world()
  coming = [1, 2, 3].map(ahead => months_after(months[@month].date, ahead))
  regional = Supplier.all.filter(it => region.has(it.country)).map(it => Text(it.label))
  regional.filter(name => {
    if not world.declared.has(name) { return not is_ending }
    is_ending and coming.any(date => not is_covered(name, date))
  })
}

// Takes a step on the page and in the record. A step whose control isn't there is left out of both.
pub fn Choices.apply(edit self, step: Step, tab: BrowserTab) {
  match step {
    :month(month) => {
      tab.type("Month", "{month}")
      @month = month
    }
    :threshold(threshold) => {
      tab.type("Threshold", "{threshold}")
      @threshold = threshold
    }
    :shift(currency, shift) => {
      tab.type("Move the {currency.label}", "{shift}")
      @shifts[Int(currency)] = shift
    }
    :back_to_records => if @is_supposing() {
      tab.click("Back to the records")
      @threshold = 75
      @shifts = [0; 9]
      @is_applied = false
    }
    :brush(low, high) => {
      // Neither thumb can pass the other.
      if low > @high { tab.type("Greatest margin", "{high}") }
      tab.type("Least margin", "{low}")
      tab.type("Greatest margin", "{high}")
      @low = low
      @high = high
    }
    :country(label) => @country = toggled(@country, label, "country", tab)
    :component(label) => @component = toggled(@component, label, "component", tab)
    :search(words) => {
      tab.type("Find a supplier", words)
      @search = words
    }
    :pick(supplier) => if click_if_there(tab, css(".by-supplier .label", text: supplier)) {
      @picked = if @picked == [supplier] { [] } else { [supplier] }
    }
    :tick(supplier) => if click_if_there(tab, css("[aria-label='Include {supplier}']")) {
      others = @picked.filter(other => other != supplier)
      @picked = if @picked.has(supplier) { others } else { others + [supplier] }
    }
    :chase(is_ending) => if not @to_chase(is_ending).is_empty() {
      tab.click(css(if is_ending { ".group.ending .all" } else { ".group:not(.ending) .all" }))
      @picked = @to_chase(is_ending)
    }
    :close_impact => if not @picked.is_empty() {
      tab.click("Close the impact")
      @picked = []
    }
    :offer(at, number) => {
      open_sheet(tab, models[at].name)
      @click_offer(models[at], number, tab)
      tab.click("Close")
    }
    :cushion(points) => {
      tab.type("Cushion", "{points}")
      @cushion = points
    }
    :find_plan => {
      tab.click("Find the cheapest plan")
      @plan = Map.of(models, model => (model.name, best_choice(@world(), model, @cushion)))
      @is_applied = true
    }
    :clear_plan => {
      tab.click("Clear the plan")
      @plan = Map()
      @is_applied = false
    }
    :switch_plan => {
      tab.click("Apply the plan")
      @is_applied = not @is_applied
    }
  }
}

// The model's sheet has to be open.
pub fn Choices.click_offer(edit self, model: Model, number: Int, tab: BrowserTab) {
  tab.click(offer_tick(number))
  if not @offers_of(model).has(number) { @is_applied = true }
  @plan[model.name] = after_click(@offers_of(model), number)
}

fn toggled(filter: Text?, label: Text, chart: Str, tab: BrowserTab) -> Text? {
  if filter == label {
    tab.click("Remove the filter {label}")
    return none
  }

  if not click_if_there(tab, css(".by-{chart} .label", text: label)) { return filter }
  label
}

fn click_if_there(tab: BrowserTab, target: Str) -> Bool {
  if tab.count(target) == 0 { return false }
  tab.click(target)
  true
}

// None of these matches a name only once its accents are dropped.
const searches: List<Text> = ["", "", "", "vistula", "ch", "ing", "nobody"]

// The numbers cover the whole of each slider.
pub fn random_step(edit rng: Rng) -> Step {
  match rng.below(20) {
    0..=2 => :month(rng.below(24))
    3 => :threshold(rng.between(60, 90))
    4..=6 => :shift(Currency.all[rng.between(1, 8)], rng.between(-20, 20))
    7 => :back_to_records
    8 | 9 => :pick(one_of(edit rng, Supplier.all).label)
    10 | 11 => :tick(one_of(edit rng, Supplier.all).label)
    12 | 13 => :chase(rng.chance(0.5))
    14 => :close_impact
    else => random_narrowing(edit rng)
  }
}

// A step that changes the plan, its cushion or its switch.
pub fn random_planning(edit rng: Rng) -> Step {
  match rng.below(12) {
    0..=4 => {
      at = rng.below(models.size)
      :offer(at, one_of(edit rng, open_numbers(models[at])))
    }
    5 | 6 => :cushion(rng.between(0, 5))
    7..=9 => :find_plan
    10 => :switch_plan
    else => :clear_plan
  }
}

// A step that only changes what the charts show.
pub fn random_narrowing(edit rng: Rng) -> Step {
  match rng.below(6) {
    0..=2 => {
      (one, other) = (rng.between(-20, 20), rng.between(-20, 20))
      :brush(min(one, other), max(one, other))
    }
    3 => :country(one_of(edit rng, Country.all).label)
    4 => :component(one_of(edit rng, one_of(edit rng, models).components).title())
    else => :search(one_of(edit rng, searches))
  }
}

fn one_of<T: Copy>(edit rng: Rng, items: [T]) -> T { items[rng.below(items.size)] }
