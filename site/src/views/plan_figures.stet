// A plan's offers and figures, colored by whether they're good news.
import ../rules/offers { Offer }
import ../rules/ranking { verdict_for }
import ../state/outlook
import ../state/standings
import ../wording { euros, points, standing_text }

pub view OfferName(offer: Offer) {
  <span><strong>"{offer.number}. {offer.part}"</strong> " from {offer.supplier}"</span>
}

pub view OfferStanding(offer: Offer) {
  <span class="standing" class.lacking={not outlook.under.declared.has(offer.supplier)}>
    {standing_text(standings.of(offer.supplier))}
  </span>
}

pub view Margin(margin: Int) {
  <span class="{verdict_for(margin).name}">{points(margin)}</span>
}

pub view Saving(amount: Int) {
  <span class.clear={amount > 0} class.failing={amount < 0}>{euros(amount)}</span>
}
