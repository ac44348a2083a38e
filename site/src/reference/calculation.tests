// README.md's rules, worked out plainly in whole numbers, for the page to be compared with. It
// reads the data and its types, but must never call the code in rules/ or use its constants. A slip
// there would then change both answers.
import time { YearMonth }
import ../data/rates { months }
import ../data/suppliers { filings }
import ../rules/agreement { Country }
import ../rules/money { Currency }
import ../rules/parts { Item, Model, Part }

pub const region: List<Country> = [:germany, :poland, :czechia, :sweden, :britain]

// A rate has seven decimal places, and a what-if is a percentage of that.
const units_in_a_euro = 10_000_000 * 100

// What a car is judged by. The rates are in the order of the currencies.
pub data World { rates: List<Int>, declared: Set<Text>, threshold: Int }

pub fn world_in(month: Int, shifts: [Int], threshold: Int) -> World {
  date = months[month].date
  valid = filings.filter(filed => filed.first <= date and date <= filed.last)
  World {
    rates: List.filled_by(shifts.size, at => months[month].quotes[at] * (100 + shifts[at])),
    declared: Set.of(valid.map(filed => filed.supplier)),
    threshold,
  }
}

pub data Worth { value: Int, regional: Int }

// In hundredths of a percent, rounded down.
pub fn Worth.share(self) -> Int { @regional * 10_000 / @value }

pub fn Worth.reaches(self, percent: Int) -> Bool { @regional * 100 >= @value * percent }

pub fn World.cost(self, part: Part) -> Int { part.price * @rates[Int(part.currency)] }

fn World.is_regional(self, part: Part) -> Bool {
  region.has(part.made_in) and @declared.has(part.supplier)
}

pub fn World.worth(self, items: [Item]) -> Worth {
  var value = 0, regional = 0
  for item in items {
    match item {
      :part(part) => {
        value += @cost(part)
        if @is_regional(part) { regional += @cost(part) }
      }
      :assembly(_, inner) => {
        inside = @worth(inner)
        value += inside.value
        regional += if inside.reaches(60) { inside.value } else { inside.regional }
      }
    }
  }

  Worth { value, regional }
}

pub fn World.is_free(self, model: Model) -> Bool { @worth(model.components).reaches(@threshold) }

// In hundredths of a point.
pub fn World.margin(self, model: Model) -> Int {
  @worth(model.components).share() - @threshold * 100
}

pub fn World.duty_a_car(self, model: Model) -> Int { in_euros(@worth(model.components).value / 10) }

pub fn World.duty(self, model: Model) -> Int { @duty_a_car(model) * model.cars_a_month }

pub fn World.bill(self, models: [Model]) -> Int {
  models.filter(model => not @is_free(model)).sum(model => @duty(model))
}

pub fn World.without(self, suppliers: [Text]) -> World {
  var declared = copy @declared
  for supplier in suppliers { _ = declared.swap_remove(supplier) }
  World { ..self, declared }
}

pub fn World.including(self, suppliers: [Text]) -> World {
  var declared = copy @declared
  for supplier in suppliers { declared.add(supplier) }
  World { ..self, declared }
}

// The page adds up the cars that fall. This takes one bill from the other.
pub fn World.stake(self, models: [Model], suppliers: [Text]) -> Int {
  @without(suppliers).bill(models) - @bill(models)
}

pub fn World.saving(self, models: [Model], suppliers: [Text]) -> Int {
  @bill(models) - @including(suppliers).bill(models)
}

// The same world, with one currency moved from a month's rate.
pub fn World.with_rate(self, currency: Currency, month: Int, shift: Int) -> World {
  var rates = copy @rates
  rates[Int(currency)] = months[month].quotes[Int(currency)] * (100 + shift)
  World { ..self, rates }
}

// The points that a car has won through one currency's move since the first month.
pub fn World.effect(self, currency: Currency, model: Model) -> F64 {
  (now, then) = (@worth(model.components), @with_rate(currency, 0, 0).worth(model.components))
  above = i128(now.regional) * then.value - i128(then.regional) * now.value
  F64(above * 100) / F64(i128(now.value) * then.value)
}

pub fn is_covered(supplier: Str, date: YearMonth) -> Bool {
  filings.any(filed => filed.supplier == supplier and filed.first <= date and date <= filed.last)
}

pub fn months_after(date: YearMonth, count: Int) -> YearMonth {
  date.plus_months(count) else panic("the calendar goes on")
}

// The last month of a supplier's unbroken cover, or of the latest that it had if it has none now.
pub fn covered_until(supplier: Str, month: Int) -> YearMonth? {
  var date = months[month].date
  if not is_covered(supplier, date) {
    ended = filings.filter(filed => filed.supplier == supplier and filed.last < date)
    return ended.map(filed => filed.last).max()
  }

  while is_covered(supplier, months_after(date, 1)) { date = months_after(date, 1) }
  date
}

// A part where it's fitted in a car. `origin` is the word that the page has for how it counts.
pub data Fitted { part: Part, component: Text, origin: Text, cost: Int, cars: Int }

pub fn Fitted.is_foreign(self) -> Bool { @origin == "Imported" or @origin == "Undeclared" }

pub fn World.parts_of(self, model: Model) -> List<Fitted> {
  model.components.flat_map(top => {
    component = match top {
      :part(part) => part.name
      :assembly(name, _) => name
    }

    @origins(top, false).map(((part, origin)) => {
      Fitted { part, component, origin, cost: @cost(part), cars: model.cars_a_month }
    })
  })
}

fn World.origins(self, item: Item, is_rolled_up: Bool) -> List<(Part, Text)> {
  match item {
    :part(part) => [(part, @origin(part, is_rolled_up))]
    :assembly(_, items) => {
      does_qualify = @worth(items).reaches(60)
      items.flat_map(inner => @origins(inner, is_rolled_up or does_qualify))
    }
  }
}

pub fn World.origin(self, part: Part, is_rolled_up: Bool) -> Text {
  if @is_regional(part) { return "Declared" }
  if is_rolled_up { return "Rolled up" }
  if region.has(part.made_in) { "Undeclared" } else { "Imported" }
}

// A month's spending on the parts that have one label.
pub data Spend { label: Text, foreign: Int, total: Int }

// The most foreign comes first.
pub fn spending(parts: [Fitted], label_of: fn(Fitted) -> Text) -> List<Spend> {
  var found = List<Spend>()
  for label in Set.of(parts.map(it => label_of(it))) {
    own = parts.filter(it => label_of(it) == label)
    found.push(Spend {
      label,
      foreign: own.filter(it => it.is_foreign()).sum(it => it.cost * it.cars),
      total: own.sum(it => it.cost * it.cars),
    })
  }

  found.sorted_by(spend => (-spend.foreign, -spend.total))
}

pub fn in_euros(value: Int) -> Int { (value + units_in_a_euro / 2) / units_in_a_euro }
