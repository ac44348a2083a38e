// A sourcing plan by offer: what each one's parts cost in a month, and the duty that rides on it.
import ./conditions { Conditions }
import ./content { qualifies }
import ./duty { monthly_duty }
import ./ledger { lines_of }
import ./money { Euros, Value, to_euros }
import ./offers { Offer, planned }
import ./plan { Entry }

// A model that takes an offer. It's at stake if it qualifies, and wouldn't without that offer.
pub data Taker { name: Text, is_at_stake: Bool }

pub data Order { offer: Offer, takers: List<Taker>, cost: Euros, stake: Euros }

pub fn orders_in(entries: [Entry], offers: [Offer], under: Conditions) -> List<Order> {
  offers
    .filter(offer => entries.any(entry => entry.choice.offers.has(offer)))
    .map(offer => order_for(entries, offer, under))
    .sorted_by(order => (-order.stake, order.offer.number))
}

fn order_for(entries: [Entry], offer: Offer, under: Conditions) -> Order {
  taking = entries.filter(entry => entry.choice.offers.has(offer))
  Order {
    offer,
    takers: taking.map(entry => {
      Taker { name: entry.model.name, is_at_stake: rides_on(entry, offer, under) }
    }),
    cost: to_euros(taking.sum(entry => new_parts(entry, offer, under))),
    stake: stake_on(entries, [offer], under),
  }
}

// What a model buys under an offer in a month.
fn new_parts(entry: Entry, offer: Offer, under: Conditions) -> Value {
  lines_of(planned(entry.model, entry.choice), under)
    .filter(line => line.part.name == offer.part and line.part.in_place_of is not none)
    .sum(line => line.cost * line.cars)
}

// The duty on the cars that ride on any one of these offers. It goes by car and not by offer, so a
// car that needs several of them is counted once.
pub fn stake_on(entries: [Entry], offers: [Offer], under: Conditions) -> Euros {
  var stake = 0
  for entry in entries {
    if offers.any(offer => rides_on(entry, offer, under)) {
      stake += monthly_duty(planned(entry.model, entry.choice), under)
    }
  }

  stake
}

fn rides_on(entry: Entry, offer: Offer, under: Conditions) -> Bool {
  entry.choice.offers.has(offer)
    and qualifies(planned(entry.model, entry.choice), under)
    and not qualifies(planned(entry.model, entry.choice.toggled(offer)), under)
}
