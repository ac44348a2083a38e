// The sourcing plan by offer, as its contracts would be signed.
import fields
import icons { Icon }
import extra/data_table { column }
import ../data/offer_table { all_offers }
import ../rules/orders { Order, Taker, orders_in, stake_on }
import ../state/outlook
import ../state/planning
import ../wording { euros }
import ./plan_figures { OfferName, OfferStanding }
import ./standing

// `place` is the order's in the list. The row after the last order is for them all.
pub data Row { place: Int, cost: Int, stake: Int }
pub Row is fields.Fields

const columns = [
  column("offer", "Offer", cell_class: "wrap", has_data: false),
  column("standing", "Standing", cell_class: "wrap", has_data: false),
  column("takers", "Models", cell_class: "wrap", has_data: false),
  column("cost", "Orders", sortable: false),
  column("stake", "Duty at stake", sortable: false),
]

// The stakes can't be added up, since a car can need several offers.
fn rows_for(orders: [Order]) -> List<Row> {
  var rows = List<Row>()
  for place, order in orders {
    rows.push(Row { place, cost: order.cost, stake: order.stake })
  }

  rows.push(Row {
    place: orders.size,
    cost: orders.sum(order => order.cost),
    stake: stake_on(planning.entries, all_offers, outlook.under),
  })

  rows
}

pub view OrderList() {
  live orders = orders_in(planning.entries, all_offers, outlook.under)
  live rows = rows_for(@orders)
  live table = data_table.table(@rows, row => "{row.place}", columns)

  <section class="order-list">
    <h3 class="subheading">
      "By offer"
      <small>
        <Mark/>
        " marks a model that would fail if that offer alone were dropped."
      </small>
    </h3>
    <data_table.Table table={@table} label="By offer" class="orders tiled">
      view cell(row, field) {
        if field == "cost" {
          {euros(row.cost)}
        } else if field == "stake" {
          <span class.some={row.stake > 0}>{euros(row.stake)}</span>
        } else if @orders.get(row.place) is some(order) {
          <Words order={order} field={field}/>
        } else if field == "offer" {
          <strong>"All offers"</strong>
        } else if field == "takers" {
          <span class="muted">"Each car's duty is counted once."</span>
        }
      }
    </data_table.Table>
  </section>
}

view Words(order: Order, field: Str) {
  match field {
    "offer" => <OfferName offer={order.offer}/>
    "standing" => {
      <OfferStanding offer={order.offer}/>
      if standing.ending_soon.has(order.offer.supplier) {
        " " <span class="badge warning">"Ending"</span>
      }
    }
    else => <Takers takers={order.takers}/>
  }
}

view Takers(takers: List<Taker>) {
  <ul class="takers">
    for taker in takers key taker.name {
      <li class.at-stake={taker.is_at_stake}>
        if taker.is_at_stake { <Mark/> }
        {taker.name}
      </li>
    }
  </ul>
}

view Mark() {
  <span role="img" aria-label="At stake"><Icon name={icons.triangle_alert}/></span>
}
