// A sourcing plan by offer: what each one's parts cost in a month, and the duty that rides on it.
import ./conditions { Conditions }
import ./content { is_duty_free, qualifies }
import ./duty { duty_on, monthly_duty }
import ./ledger { lines_of }
import ./money { Euros, Value, one_euro, to_euros }
import ./offers { Offer }
import ./parts { parts_in }
import ./plan { Entry }

// A model that takes an offer. It's at stake if it qualifies, and wouldn't without that offer.
pub data Taker { name: Text, is_at_stake: Bool }

pub data Order { offer: Offer, takers: List<Taker>, cost: Euros, stake: Euros }

// Whether a car takes an offer, qualifies as planned, and would fail with just its other offers.
spec fn needs(entry: Entry, offer: Offer, under: Conditions) -> Bool {
  entry.choice.offers.has(offer)
    and is_duty_free(entry.car(), under)
    and not is_duty_free(entry.car_without(offer), under)
}

spec fn riding_on(entries: [Entry], offer: Offer, under: Conditions) -> Int {
  entries.sum(entry => if needs(entry, offer, under) { duty_on(entry.car(), under) } else { 0 })
}

// What a month's planned cars spend on an offer's part, wherever it's in another's place.
spec fn spent(entry: Entry, offer: Offer, under: Conditions) -> Int {
  entry.car().components.flat_map(item => parts_in(item)).sum(part => {
    if part.name == offer.part and part.in_place_of is not none {
      part.price * under.rates[Int(part.currency)] * entry.model.cars_a_month
    } else {
      0
    }
  })
}

spec fn Order.is_right(self, entries: [Entry], under: Conditions) -> Bool {
  taking = entries.filter(entry => entry.choice.offers.has(@offer))
  exact = taking.sum(entry => spent(entry, @offer, under))
  @takers.size == taking.size
    and (every at in 0..taking.size {
      @takers[at].name == taking[at].model.name
        and @takers[at].is_at_stake == needs(taking[at], @offer, under)
    })
    and -one_euro < 2 * (@cost * one_euro - exact) <= one_euro
    and @stake == riding_on(entries, @offer, under)
}

pub fn orders_in(entries: [Entry], offers: [Offer], under: Conditions) -> List<Order> {
  claim is_permutation(
    result.map(order => order.offer),
    offers.filter(offer => entries.any(entry => entry.choice.offers.has(offer))),
  )
  claim every order in result { order.is_right(entries, under) }
  claim every at in 1..result.size {
    result[at - 1].stake > result[at].stake
      or (result[at - 1].stake == result[at].stake
        and result[at - 1].offer.number <= result[at].offer.number)
  }

  offers
    .filter(offer => entries.any(entry => entry.choice.offers.has(offer)))
    .map(offer => order_for(entries, offer, under))
    .sorted_by(order => (-order.stake, order.offer.number))
}

fn order_for(entries: [Entry], offer: Offer, under: Conditions) -> Order {
  claim result.offer == offer and result.is_right(entries, under)

  taking = entries.filter(entry => entry.choice.offers.has(offer))
  exact = taking.sum(entry => new_parts(entry, offer, under))
  prove exact == taking.sum(entry => spent(entry, offer, under))
  Order {
    offer,
    takers: taking.map(entry => {
      Taker { name: entry.model.name, is_at_stake: rides_on(entry, offer, under) }
    }),
    cost: to_euros(exact),
    stake: stake_on(entries, [offer], under),
  }
}

// What a model buys under an offer in a month.
fn new_parts(entry: Entry, offer: Offer, under: Conditions) -> Value {
  claim result == spent(entry, offer, under)

  lines_of(entry.car(), under)
    .filter(line => line.part.name == offer.part and line.part.in_place_of is not none)
    .sum(line => line.cost * line.cars)
}

// The duty on the cars that ride on any one of these offers. It goes by car and not by offer, so a
// car that needs several of them is counted once.
pub fn stake_on(entries: [Entry], offers: [Offer], under: Conditions) -> Euros {
  claim result == entries.sum(entry => {
    if any offer in offers { needs(entry, offer, under) } { duty_on(entry.car(), under) } else { 0 }
  })

  // It's never less than one offer's stake, or more than all the duty that the planned cars avoid.
  claim every offer in offers { riding_on(entries, offer, under) <= result }
  claim result <= entries.sum(entry => {
    if is_duty_free(entry.car(), under) { duty_on(entry.car(), under) } else { 0 }
  })

  var stake = 0
  for entry in entries {
    if offers.any(offer => rides_on(entry, offer, under)) {
      stake += monthly_duty(entry.car(), under)
    }
  }

  stake
}

fn rides_on(entry: Entry, offer: Offer, under: Conditions) -> Bool {
  claim result == needs(entry, offer, under)

  entry.choice.offers.has(offer)
    and qualifies(entry.car(), under)
    and not qualifies(entry.car_without(offer), under)
}
