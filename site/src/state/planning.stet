// The sourcing plan, and the cars that are on show with it or without it.
import ../data/fleet { models }
import ../data/offer_table { all_offers }
import ../rules/conditions { Conditions }
import ../rules/offers { Choice, Offer }
import ../rules/parts { Model }
import ../rules/plan { Plan, cheapest_plan }
import ../rules/search { Cushion }

// A model as it is on record, and the offers that the plan has for it.
pub data Entry { model: Model, choice: Choice }

var current = Plan {}
pub var is_applied = false

pub live cars = @current.cars(models, all_offers, @is_applied)
pub live entries =
  models.map(model => Entry { model, choice: @current.choice_for(model, all_offers) })

pub fn entry_for(name: Str) -> Entry {
  @entries.first_where(entry => entry.model.name == name) else panic("every model has an entry")
}

pub fn toggle(model: Model, offer: Offer) {
  @current.toggle(model, all_offers, offer)
  if entry_for(model.name).choice.offers.has(offer) { @is_applied = true }
}

pub fn find_cheapest(under: Conditions, cushion: Cushion) {
  @current = cheapest_plan(models, all_offers, under, cushion)
  @is_applied = true
}

pub fn clear() {
  @current = Plan {}
  @is_applied = false
}

pub fn set_applied(is_on: Bool) { @is_applied = is_on }
