// A sourcing plan, which says what offers each model takes.
import json { Json }
import ./conditions { Conditions }
import ./offers { Choice, Offer, planned }
import ./parts { Model }
import ./search { Cushion, cheapest }

// A model's name and an offer's number.
pub data TakenOffer { model: Text, offer: Int }
pub TakenOffer is Json

// It's saved as JSON, where the list has to keep the name "picks" for earlier plans to open.
pub data Plan { taken: List<TakenOffer> = [] }
pub Plan is Json { taken as "picks" }

// The order of the offers depends on how a plan was made, and means nothing.
pub fn Plan.is_same_as(self, other: Plan) -> Bool {
  claim result == every it: TakenOffer { @taken.has(it) == other.taken.has(it) }

  @taken.all(it => other.taken.has(it)) and other.taken.all(it => @taken.has(it))
}

// A model as it is on record, and the offers that the plan has for it.
pub data Entry { model: Model, choice: Choice }

// The claims about orders use these two, as the code does, so each has a claim of its own.
pub fn Entry.car(self) -> Model {
  claim @choice.makes(@model, result)

  planned(@model, @choice)
}

// The planned car, if this one of its offers were dropped.
pub fn Entry.car_without(self, offer: Offer) -> Model {
  require @choice.offers.has(offer)
  claim @choice.toggled(offer).makes(@model, result)

  planned(@model, @choice.toggled(offer))
}

pub fn open_to(model: Model, offers: [Offer]) -> List<Offer> {
  offers.filter(offer => offer.is_open_to(model))
}

pub fn Plan.choice_for(self, model: Model, offers: [Offer]) -> Choice {
  // Whatever the plan says, a model takes only offers that are open to it.
  claim every offer in result.offers {
    offers.has(offer)
      and offer.is_open_to(model)
      and @taken.has(TakenOffer { model: model.name, offer: offer.number })
  }

  var choice = Choice()
  for offer in open_to(model, offers) {
    if @taken.has(TakenOffer { model: model.name, offer: offer.number }) {
      choice = choice.taking(offer)
    }
  }

  choice
}

// The cars that the page's figures are for.
pub fn Plan.cars(self, models: [Model], offers: [Offer], is_applied: Bool) -> List<Model> {
  claim if not is_applied or @taken.is_empty() { identical(result, models) }
  claim result.size == models.size
  claim every at in 0..models.size {
    if is_applied {
      @choice_for(models[at], offers).makes(models[at], result[at])
    }
  }

  if not is_applied { return models }
  var cars = List<Model>()
  for model in models {
    choice = @choice_for(model, offers)
    prove if choice.offers.size > 0 {
      @taken.has(TakenOffer { model: model.name, offer: choice.offers[0].number })
    }

    cars.push(planned(model, choice))
  }

  cars
}

fn Plan.set(edit self, model: Model, choice: Choice) {
  @taken.retain(it => it.model != model.name)
  @taken.append(choice.offers.map(offer => TakenOffer { model: model.name, offer: offer.number }))
}

pub fn Plan.toggle(edit self, model: Model, offers: [Offer], offer: Offer) {
  choice = @choice_for(model, offers).toggled(offer)
  @set(model, choice)
}

pub fn cheapest_plan(
  models: [Model],
  offers: [Offer],
  under: Conditions,
  cushion: Cushion,
) -> Plan {
  var plan = Plan {}
  for model in models {
    plan.set(model, cheapest(model, open_to(model, offers), under, cushion))
  }

  plan
}

// The offers are read one at a time, so that a bad one doesn't take the others with it.
pub fn read_plan(text: Str, models: [Model], offers: [Offer]) -> Plan? {
  unread = try json.try_decode<Unread>(text)
  saved = Plan { taken: unread.taken.filter_map(it => json.try_decode<TakenOffer>(it.text())) }
  var plan = Plan {}
  for model in models { plan.set(model, saved.choice_for(model, offers)) }
  plan
}

data Unread { taken: List<json.RawJson> }
Unread is Json { taken as "picks" }
