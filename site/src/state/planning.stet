// The sourcing plan, and the cars that are on show with it or without it.
import storage
import ../data/fleet { models }
import ../data/offer_table { all_offers }
import ../rules/conditions { Conditions }
import ../rules/history { History, Snapshot }
import ../rules/offers { Offer }
import ../rules/parts { Model }
import ../rules/plan { Entry, Plan, cheapest_plan, read_plan }
import ../rules/search { Cushion }

live saved =
  storage.slot("sourcing-plan", Plan {}, from_text: read_saved, on.outside_change: catch_up())

fn read_saved(text: Str) -> Plan? { read_plan(text, models, all_offers) }

// This is never saved, so that nobody opens the page and takes a plan for fact.
pub var is_applied = false

var undo_history = History()

pub live can_undo = not @undo_history.earlier.is_empty()

fn catch_up() { @undo_history.catch_up(@saved.value) }

// The cars on show, which follow the switch.
pub live cars = @saved.value.cars(models, all_offers, @is_applied)

pub live entries =
  models.map(model => Entry { model, choice: @saved.value.choice_for(model, all_offers) })

// Every model as planned, with or without an offer, and whatever the switch.
pub live planned_cars = @entries.map(entry => entry.car())

pub fn entry_for(name: Str) -> Entry {
  @entries.first_where(entry => entry.model.name == name) else panic("every model has an entry")
}

// Every change goes through this, so that it can be undone. It starts from the newest saved plan,
// which this tab may not have heard of yet.
fn change_plan(make_change: pure fn(edit Plan)) {
  (before, after) = @saved.change(it => {
    found = copy it
    make_change(edit it)
    (found, copy it)
  })

  @undo_history.record(Snapshot { plan: before, is_applied: @is_applied }, after)
}

pub fn toggle(model: Model, offer: Offer) {
  change_plan(it => it.toggle(model, all_offers, offer))
  if entry_for(model.name).choice.offers.has(offer) { @is_applied = true }
}

pub fn find_cheapest(under: Conditions, cushion: Cushion) {
  cheapest = cheapest_plan(models, all_offers, under, cushion)
  change_plan(it => it = copy cheapest)
  @is_applied = true
}

pub fn clear() {
  change_plan(it => it = Plan {})
  @is_applied = false
}

pub fn undo() {
  // The closure is run again if another tab saves meanwhile, so it works on a copy.
  so_far = copy @undo_history
  (rest, was_applied) = @saved.change(it => {
    var left = copy so_far
    switch = left.undo(edit it)
    (left, switch)
  })

  @undo_history = rest
  if was_applied is some(is_on) { @is_applied = is_on }
}

pub fn set_applied(is_on: Bool) { @is_applied = is_on }
