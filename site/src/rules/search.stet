// The search for a model's cheapest choice of offers.
import ./conditions { Conditions }
import ./content { margin_of }
import ./offers { Choice, Offer, planned }
import ./outlay { outlay }
import ./parts { Model }

pub const max_cushion = 5

// The margin that a planned car should have, in whole points. At 0, a car may even fail.
pub type Cushion = Int where 0 <= it <= max_cushion

pub fn is_under(cushion: Cushion, model: Model, choice: Choice, under: Conditions) -> Bool {
  cushion > 0 and margin_of(planned(model, choice), under) < cushion * 100
}

// Every choice is tried, since two offers can pay together though each loses money alone.
pub fn cheapest(model: Model, open: [Offer], under: Conditions, cushion: Cushion) -> Choice {
  all = choices_from(open)
  cushioned = all.filter(choice => not is_under(cushion, model, choice, under))
  allowed = if cushioned.is_empty() { all } else { cushioned }
  allowed.min_by(it => (outlay(planned(model, it), under), it.offers.size, it.numbers()))
    else panic("taking no offer is always a choice")
}

fn choices_from(open: [Offer]) -> List<Choice> {
  var found: List<Choice> = [Choice()]
  for offer in open {
    free = found.filter(choice => choice.offers.all(it => it.part != offer.part))
    found.append(free.map(choice => choice.taking(offer)))
  }

  found
}
