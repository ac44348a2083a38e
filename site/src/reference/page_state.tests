// A plain record of where an analyst has left the page's controls, and what follows from that.
import ../data/fleet { models }
import ../data/rates { months }
import ../data/suppliers { Supplier }
import ../rules/money { Currency }
import ../rules/parts { Model }
import ./calculation { World, is_covered, months_after, region, world_in }
import ./currency_moves { is_plainly_exposed, tipping }
import ./sourcing { built_with }

// The plan and its switch, just before a change.
pub data Earlier { plan: Map<Text, List<Int>>, is_applied: Bool }

// The defaults are how the page opens. `undoable` has the changes that this tab can take back.
pub data PageState {
  month: Int = 23,
  threshold: Int = 75,
  shifts: List<Int> = List.filled(Currency.all.size, 0),
  low: Int = -3,
  high: Int = 3,
  country: Text? = none,
  component: Text? = none,
  search: Text = "",
  picked: List<Text> = [],
  plan: Map<Text, List<Int>> = Map(),
  is_applied: Bool = false,
  cushion: Int = 0,
  undoable: List<Earlier> = [],
}

pub fn PageState.is_supposing(self) -> Bool {
  @is_applied or @threshold != 75 or @shifts.any(shift => shift != 0)
}

pub fn PageState.world(self) -> World { @world_in(@month) }

pub fn PageState.world_in(self, month: Int) -> World { world_in(month, @shifts, @threshold) }

pub fn PageState.offers_of(self, model: Model) -> List<Int> { @plan.get(model.name) else [] }

pub fn PageState.has_same_plan(self, other: PageState) -> Bool {
  models.all(model => @offers_of(model) == other.offers_of(model))
}

pub fn PageState.planned(self, model: Model) -> Model { built_with(model, @offers_of(model)) }

// The car that the page's figures are for.
pub fn PageState.car(self, model: Model) -> Model {
  if @is_applied { @planned(model) } else { model }
}

pub fn PageState.cars(self) -> List<Model> { models.map(model => @car(model)) }

pub fn PageState.lineup(self) -> List<Model> {
  world = @world()
  @cars().sorted_by(model => world.margin(model))
}

// At an end of the axis, the brush also has the margins beyond it.
pub fn PageState.brushed(self) -> List<Model> {
  world = @world()
  @lineup().filter(model => {
    points = world.margin(model).floor_div(100)
    (points >= @low or @low == -20) and (points < @high or @high == 20)
  })
}

pub fn PageState.is_exposed(self, car: Model) -> Bool {
  is_plainly_exposed(car, @month, @shifts, @threshold)
}

pub fn PageState.tipping(self, currency: Currency, cars: [Model]) -> List<(List<Text>, Int)> {
  tipping(cars, currency, @month, @shifts, @threshold)
}

pub fn PageState.is_withdrawing(self) -> Bool {
  world = @world()
  world.without(@picked).declared.size < world.declared.size
}

// The world in which the picked suppliers' declarations have changed.
pub fn PageState.supposed(self) -> World {
  if @is_withdrawing() { @world().without(@picked) } else { @world().including(@picked) }
}

// The suppliers in one of the watchlist's two groups.
pub fn PageState.to_chase(self, is_ending: Bool) -> List<Text> {
  world = @world()
  coming = [1, 2, 3].map(ahead => months_after(months[@month].date, ahead))
  regional = Supplier.all.filter(it => region.has(it.country)).map(it => Text(it.label))
  regional.filter(name => {
    if not world.declared.has(name) { return not is_ending }
    is_ending and coming.any(date => not is_covered(name, date))
  })
}
