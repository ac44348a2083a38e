// The search for a model's cheapest choice of offers.
import ./conditions { Conditions }
import ./content { margin_of, share_of }
import ./offers { Choice, Offer, order_is_of_no_account, planned }
import ./outlay { outlay, outlay_on }
import ./parts { Model }

pub const max_cushion = 5

// The margin that a planned car should have, in whole points. At 0, a car may even fail.
pub type Cushion = Int where 0 <= it <= max_cushion

spec fn reaches(cushion: Cushion, car: Model, under: Conditions) -> Bool {
  cushion == 0 or share_of(car.components, under) >= (under.threshold + cushion) * 100
}

pub fn is_under(cushion: Cushion, car: Model, under: Conditions) -> Bool {
  claim result != reaches(cushion, car, under)

  cushion > 0 and margin_of(car, under) < cushion * 100
}

// The best car reaches the cushion if its rival does. It costs no more, unless it alone reaches it.
pub spec fn is_unbeaten(best: Model, rival: Model, under: Conditions, cushion: Cushion) -> Bool {
  is_no_dearer = outlay_on(best, under) <= outlay_on(rival, under)
  if reaches(cushion, rival, under) {
    reaches(cushion, best, under) and is_no_dearer
  } else {
    reaches(cushion, best, under) or is_no_dearer
  }
}

data Trial { choice: Choice, car: Model, is_short: Bool, outlay: Int }

// Every choice is tried, since two offers can pay together though each loses money alone.
pub fn cheapest(model: Model, open: [Offer], under: Conditions, cushion: Cushion) -> Choice {
  claim is_among(result, open)

  // No allowed choice has a lower outlay.
  claim every other: Choice {
    every best: Model {
      every rival: Model {
        if is_among(other, open) and result.makes(model, best) and other.makes(model, rival) {
          is_unbeaten(best, rival, under, cushion)
        }
      }
    }
  }

  all = choices_from(open)
  var trials = List<Trial>()
  for at, choice in all {
    invariant trials.size == at
      and every done in 0..at { identical(trials[done].choice, all[done]) }
    invariant every it in trials {
      it.choice.makes(model, it.car)
        and it.is_short != reaches(cushion, it.car, under)
        and it.outlay == outlay_on(it.car, under)
    }

    car = planned(model, choice)
    trials.push(Trial {
      choice,
      is_short: is_under(cushion, car, under),
      outlay: outlay(car, under),
      car,
    })
  }

  won = trials.min_by(it => (it.is_short, it.outlay, it.choice.offers.size, it.choice.numbers()))
    else panic("taking no offer is always a choice")

  // The winner beats every trial, and any choice makes the same car as one of them.
  prove every it in trials { is_unbeaten(won.car, it.car, under, cushion) }
  prove every best: Model {
    if won.choice.makes(model, best) { identical(best, won.car) }
  } by {
    if won.choice.makes(model, best) {
      order_is_of_no_account(model, won.choice, best, won.choice, won.car)
    }
  }

  prove every other: Choice {
    every rival: Model {
      if is_among(other, open) and other.makes(model, rival) {
        is_unbeaten(won.car, rival, under, cushion)
      }
    }
  } by {
    if is_among(other, open) and other.makes(model, rival) {
      if trials.find_where(it => has_just(it.choice, other, open)) is some(place) {
        order_is_of_no_account(model, other, rival, trials[place].choice, trials[place].car)
      }
    }
  }

  won.choice
}

fn choices_from(open: [Offer]) -> List<Choice> {
  claim every choice in result { is_among(choice, open) }
  claim every wanted: Choice {
    any choice in result { has_just(choice, wanted, open) }
  }

  if open.is_empty() { return [Choice()] }
  (offer, rest) = (open[0], open[1..])
  fewer = choices_from(rest)
  var found = List<Choice>()
  for at, choice in fewer {
    invariant every it in found { is_among(it, open) }
    invariant every wanted: Choice {
      if any it in fewer[..at] { has_just(it, wanted, rest) } {
        any it in found { has_just(it, wanted, open) }
      }
    }

    found.push(choice)
    if choice.offers.all(it => it.part != offer.part) { found.push(choice.taking(offer)) }
  }

  found
}

spec fn is_among(choice: Choice, offers: [Offer]) -> Bool {
  every offer in choice.offers { offers.has(offer) }
}

// Whether a choice has just the wanted offers that are among these.
spec fn has_just(choice: Choice, wanted: Choice, offers: [Offer]) -> Bool {
  every offer: Offer {
    choice.offers.has(offer) == (wanted.offers.has(offer) and offers.has(offer))
  }
}
