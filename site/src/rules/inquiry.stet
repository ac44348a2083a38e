// What would happen if some suppliers' declarations changed. The impact panel shows this.
import ./conditions { Conditions }
import ./content { content_of, is_duty_free, qualifies, regional_value_of }
import ./duty { bill, duty_at_stake, duty_lost }
import ./impact { Fall, fallen_assemblies, fallen_cars, falls_in }
import ./lemmas { car_fares_no_better, fares_no_better, has_no_more, loss_is_the_rise_in_duty }
import ./parts { Model }

// Winning a declaration is losing one in reverse, so both are worked out as a fall from the better
// conditions to the worse. Only this file can pair those up.
pub type Inquiry { pub readonly is_withdrawing: Bool, better: Conditions, worse: Conditions }
  claim has_no_more(@worse, @better)

// If none of them has a declaration to lose, the useful question is what getting one would win.
pub fn Inquiry.new(under: Conditions, suppliers: [Text]) -> Inquiry {
  claim result.is_withdrawing == any supplier in suppliers { under.declared.has(supplier) }
  claim identical(result.actual(), under)
  claim identical(
    result.supposed(),
    if result.is_withdrawing { under.without(suppliers) } else { under.including(suppliers) },
  )

  if suppliers.any(supplier => under.declared.has(supplier)) {
    Inquiry { is_withdrawing: true, better: under, worse: under.without(suppliers) }
  } else {
    Inquiry { is_withdrawing: false, better: under.including(suppliers), worse: under }
  }
}

spec fn Inquiry.actual(self) -> Conditions {
  if @is_withdrawing { @better } else { @worse }
}

pub fn Inquiry.supposed(self) -> Conditions {
  if @is_withdrawing { @worse } else { @better }
}

// Those of these suppliers whose declarations are taken away or granted.
pub fn Inquiry.affected(self, suppliers: [Text]) -> List<Text> {
  claim result
    == suppliers.filter(name => @actual().declared.has(name) != @supposed().declared.has(name))
  claim every name in result { @actual().declared.has(name) == @is_withdrawing }

  suppliers.filter(name => @better.declared.has(name) and not @worse.declared.has(name))
}

// The duty that's at stake is the rise in the bill, and the duty that's saved is the fall in it.
pub fn Inquiry.duty(self, models: [Model]) -> Int {
  claim bill(models, @supposed())
    == bill(models, @actual()) + if @is_withdrawing { result } else { -result }

  proof loss_is_the_rise_in_duty(models, @better, @worse)
  duty_lost(models, @better, @worse)
}

// The cars whose verdicts would change.
pub fn Inquiry.turned(self, models: [Model]) -> List<Model> {
  claim result
    == models.filter(model => is_duty_free(model, @actual()) != is_duty_free(model, @supposed()))
  claim every model in result { is_duty_free(model, @actual()) == @is_withdrawing }

  prove every model in models { fares_no_better(model, @worse, @better) } by {
    car_fares_no_better(model, @worse, @better)
  }

  fallen_cars(models, @better, @worse)
}

// The cars whose verdicts would stand, though an assembly's would change.
pub fn Inquiry.shaken(self, models: [Model]) -> List<Model> {
  claim result == models.filter(model => {
    is_duty_free(model, @actual()) == is_duty_free(model, @supposed())
      and model.components.flat_map(item => falls_in(item, @better, @worse)).size > 0
  })

  var shaken = List<Model>()
  for model in models {
    does_stand = qualifies(model, @better) == qualifies(model, @worse)
    if does_stand and not @falls(model).is_empty() { shaken.push(model) }
  }

  shaken
}

// Whether a car's regional value would move at all, even by too little to show in its margin.
pub fn Inquiry.moves(self, model: Model) -> Bool {
  spec now = model.components.sum(item => regional_value_of(item, @actual()))
  claim result == (model.components.sum(item => regional_value_of(item, @supposed())) != now)

  content_of(model.components, @better).regional != content_of(model.components, @worse).regional
}

// The assemblies that would change sides. `before` is the share under the better conditions.
pub fn Inquiry.falls(self, model: Model) -> List<Fall> {
  claim result.map(fall => (fall.name, fall.before, fall.after))
    == model.components.flat_map(item => falls_in(item, @better, @worse))

  fallen_assemblies(model.components, @better, @worse)
}

// Whoever is picked beside a declared supplier, the duty that hangs on that one is never hidden.
pub proof fn no_stake_is_hidden(models: [Model], under: Conditions, picked: [Text], one: Text) {
  require picked.has(one) and under.declared.has(one)
  claim Inquiry(under, picked).is_withdrawing
  claim Inquiry(under, picked).duty(models) >= duty_at_stake(models, under, [one])

  loss_is_the_rise_in_duty(models, under, under.without([one]))
  loss_is_the_rise_in_duty(models, under.without([one]), under.without(picked))
}

// A click on a declared supplier alone shows just its stake in the supplier chart.
pub proof fn a_click_shows_the_stake(models: [Model], under: Conditions, one: Text) {
  require under.declared.has(one)
  claim Inquiry(under, [one]).duty(models) == duty_at_stake(models, under, [one])
}
