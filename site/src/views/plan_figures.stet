// A plan's figures, colored by whether they're good news.
import ../rules/ranking { verdict_for }
import ../wording { euros, points }

pub view Margin(margin: Int) {
  <span class="{verdict_for(margin).name}">{points(margin)}</span>
}

pub view Saving(amount: Int) {
  <span class.clear={amount > 0} class.failing={amount < 0}>{euros(amount)}</span>
}
