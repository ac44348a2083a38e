// The made-up offers that a sourcing plan is built from.
import ../rules/offers { Offer }
import ./rates { months }
import ./suppliers { Supplier }

// A saved plan names an offer by its number, so a number must never go to another.
pub const all_offers: List<Offer> = [
  offer(1, "Gear set", :sazava, 30),
  offer(2, "Steering rack", :penrose, 45),
  offer(3, "Steering rack", :morava, 20),
  offer(4, "Wiring harness", :lindauer, 35),
  offer(5, "Cathode", :kalix, 40),
  offer(6, "Anode", :kalix, 50),
  offer(7, "Finished cells", :vistula, 60),
  offer(8, "Subframes and arms", :lanhai, -30),
]

fn offer(number: Int, part: Str, supplier: Supplier, premium: Int) -> Offer {
  Offer {
    number,
    part,
    supplier: supplier.label,
    made_in: supplier.country,
    currency: supplier.currency,
    premium,
    quotes: months[0].quotes,
  }
}

expect all_offers.map(it => it.number) == [1, 2, 3, 4, 5, 6, 7, 8]
