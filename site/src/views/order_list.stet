// The sourcing plan by offer, as its contracts would be signed.
import fields
import icons { Icon }
import extra/data_table { column }
import ../data/offer_table { all_offers }
import ../rules/orders { Order, Taker, orders_in, stake_on }
import ../state/outlook
import ../state/planning
import ../state/standings
import ../wording { euros }
import ./plan_figures { OfferName, OfferStanding }

pub type Subject = one(Order) | all

// The table only has to read the two sums.
pub data Row { subject: Subject = :all, cost: Int, stake: Int }
pub Row is fields.Fields { skip subject }

const columns = [
  column("offer", "Offer", cell_class: "wrap", has_data: false),
  column("standing", "Standing", cell_class: "wrap", has_data: false),
  column("takers", "Models", cell_class: "wrap", has_data: false),
  column("cost", "Orders", sortable: false),
  column("stake", "Duty at stake", sortable: false),
]

fn row_for(order: Order) -> Row {
  Row { subject: :one(order), cost: order.cost, stake: order.stake }
}

// The stakes can't be added up, since a car can need several offers.
fn row_for_all(orders: [Order]) -> Row {
  Row {
    subject: :all,
    cost: orders.sum(order => order.cost),
    stake: stake_on(planning.entries, all_offers, outlook.under),
  }
}

fn id_of(row: Row) -> Text {
  if row.subject is :one(order) { "{order.offer.number}" } else { "all" }
}

pub view OrderList() {
  live orders = orders_in(planning.entries, all_offers, outlook.under)
  live rows = @orders.map(row_for) + [row_for_all(@orders)]
  live table = data_table.table(@rows, id_of, columns)

  <section class="order-list">
    <h3 class="subheading">
      "By offer"
      <small>
        <Mark/>
        " marks a model that would fail if that offer alone were dropped."
      </small>
    </h3>
    <data_table.Table table={@table} label="By offer" class="orders tiled">
      view cell(row, field) {
        match (field, row.subject) {
          ("cost", _) => "{euros(row.cost)}"
          ("stake", _) => <span class.some={row.stake > 0}>{euros(row.stake)}</span>
          (_, :one(order)) => <OrderWords order={order} field={field}/>
          (_, :all) => <AllOffersWords field={field}/>
        }
      }
    </data_table.Table>
  </section>
}

view OrderWords(order: Order, field: Str) {
  match field {
    "offer" => <OfferName offer={order.offer}/>
    "standing" => {
      <OfferStanding offer={order.offer}/>
      if standings.ending_soon.has(order.offer.supplier) {
        " " <span class="badge warning">"Ending"</span>
      }
    }
    else => <Takers takers={order.takers}/>
  }
}

view AllOffersWords(field: Str) {
  match field {
    "offer" => <strong>"All offers"</strong>
    "takers" => <span class="muted">"Each car's duty is counted once."</span>
    else => {}
  }
}

view Takers(takers: List<Taker>) {
  <ul class="takers">
    for taker in takers key taker.name {
      <li class.at-stake={taker.is_at_stake}>
        if taker.is_at_stake { <Mark/> }
        {taker.name}
      </li>
    }
  </ul>
}

view Mark() {
  <span role="img" aria-label="At stake"><Icon name={icons.triangle_alert}/></span>
}
