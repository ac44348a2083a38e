// The sourcing plan, and the cars that are on show with it or without it.
import storage
import ../data/fleet { models }
import ../data/offer_table { all_offers }
import ../rules/conditions { Conditions }
import ../rules/offers { Offer }
import ../rules/parts { Model }
import ../rules/plan { Entry, Plan, cheapest_plan, read_plan }
import ../rules/search { Cushion }

live saved = storage.slot("sourcing-plan", Plan {}, from_text: read_saved)

fn read_saved(text: Str) -> Plan? { read_plan(text, models, all_offers) }

// This is never saved, so that nobody opens the page and takes a plan for fact.
pub var is_applied = false

pub live cars = @saved.value.cars(models, all_offers, @is_applied)

pub live entries =
  models.map(model => Entry { model, choice: @saved.value.choice_for(model, all_offers) })

pub fn entry_for(name: Str) -> Entry {
  @entries.first_where(entry => entry.model.name == name) else panic("every model has an entry")
}

pub fn toggle(model: Model, offer: Offer) {
  @saved.change(it => it.toggle(model, all_offers, offer))
  if entry_for(model.name).choice.offers.has(offer) { @is_applied = true }
}

pub fn find_cheapest(under: Conditions, cushion: Cushion) {
  @saved.set(cheapest_plan(models, all_offers, under, cushion))
  @is_applied = true
}

pub fn clear() {
  @saved.set(Plan {})
  @is_applied = false
}

pub fn set_applied(is_on: Bool) { @is_applied = is_on }
