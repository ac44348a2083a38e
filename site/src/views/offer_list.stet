// The offers that are open to a model, for its sheet.
import fields
import extra/data_table { column }
import ../data/offer_table { all_offers }
import ../rules/offers { Offer }
import ../rules/outlay { appraise }
import ../rules/plan { Entry, open_to }
import ../state/outlook
import ../state/planning
import ../wording { signed }
import ./plan_figures { Margin, OfferName, OfferStanding, Saving }

// `place` is the offer's among those that are open. The figures are what a click would bring.
pub data Row { place: Int, premium: Int, margin: Int, gain: Int }
pub Row is fields.Fields

const columns = [
  column("offer", "Offer", cell_class: "wrap", has_data: false),
  column("standing", "Standing", cell_class: "wrap", has_data: false),
  column("premium", "Premium", sortable: false),
  column("margin", "Margin if clicked", sortable: false),
  column("gain", "Change in net saving", sortable: false),
]

fn rows_for(entry: Entry, open: [Offer]) -> List<Row> {
  now = appraise(entry.model, entry.choice, outlook.under)
  List.filled_by(open.size, place => {
    clicked = appraise(entry.model, entry.choice.toggled(open[place]), outlook.under)
    Row {
      place,
      premium: open[place].premium,
      margin: clicked.margin_with,
      gain: clicked.net_saving - now.net_saving,
    }
  })
}

// This goes by the car on record, whichever one the rest of the sheet is for.
pub view OfferList(name: Str) {
  live entry = planning.entry_for(name)
  live open = open_to(@entry.model, all_offers)
  live rows = rows_for(@entry, @open)
  live table = data_table.table(@rows, row => "{row.place}", columns)

  <section class="offer-list">
    <h3 class="subheading">
      "Offers"
      <small>
        "A tick adds one to the sourcing plan. The figures are what a click would bring."
      </small>
    </h3>
    <data_table.Table table={@table} label="Offers" class="offers tiled">
      view cell(row, field) {
        offer = @open[row.place]
        is_ticked = @entry.choice.offers.has(offer)
        match field {
          "offer" => <Tick entry={@entry} offer={offer}/>
          "standing" => <OfferStanding offer={offer}/>
          "premium" => "{signed(row.premium)}%"
          "margin" => <Outcome is_ticked={is_ticked}><Margin margin={row.margin}/></Outcome>
          else => <Outcome is_ticked={is_ticked}><Saving amount={row.gain}/></Outcome>
        }
      }
    </data_table.Table>
  </section>
}

// Without these words, a ticked offer's red figures would read as if it lost money.
view Outcome(is_ticked: Bool, children: view()) {
  <span class="outcome">
    children()
    if is_ticked { " " <small>"if unticked"</small> }
  </span>
}

view Tick(entry: Entry, offer: Offer) {
  <label>
    <input
      type="checkbox"
      data-offer={offer.number}
      checked={entry.choice.offers.has(offer)}
      on.change={planning.toggle(entry.model, offer)}
    />
    <OfferName offer={offer}/>
  </label>
}
