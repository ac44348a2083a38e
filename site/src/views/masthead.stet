// The top of the page, with the fleet's figures for the month. No filter changes these.
import ../rules/content { margin_of }
import ../rules/duty { duty_at_stake, duty_owed }
import ../rules/ranking { edge_points, verdict_for }
import ../state/outlook
import ../state/planning
import ../state/standings
import ../wording { short_euros, what_if_text }
import ./timeline { DutyTimeline }

pub view Masthead() {
  fn go_back_to_records() {
    outlook.reset_what_if()
    planning.set_applied(false)
  }

  <header class="masthead">
    <div class="titles">
      <p class="eyebrow">"Tessel Motors · Northern Arc Agreement"</p>
      <h1>"Regional Content Margins"</h1>
      <p>"A car is free of duty when {outlook.under.threshold}% of its value is regional."</p>
    </div>
    <Figures/>
    <DutyTimeline/>
  </header>
  if planning.is_applied {
    <p class="applied">
      <strong>"The sourcing plan is applied."</strong>
      " These figures are for the planned cars, and not for those on record."
    </p>
  }
  if outlook.is_supposing {
    <aside class="what-if" aria-label="What-if">
      <p>
        <strong>"Every figure supposes "</strong>
        {what_if_text(outlook.what_if, planning.is_applied)}
      </p>
      <button class="small" on.click={go_back_to_records()}>"Back to the records"</button>
    </aside>
  }
}

view Figures() {
  live verdicts = outlook.lineup.map(model => verdict_for(margin_of(model, outlook.under)))

  <dl class="figures">
    <div>
      <dt>"Duty-free"</dt>
      <dd>"{@verdicts.count(it => it != :failing)} of {@verdicts.size}"</dd>
      <dd>"models qualify"</dd>
    </div>
    <div class="on_edge">
      <dt>"On the edge"</dt>
      <dd>"{@verdicts.count(it => it == :on_edge)}"</dd>
      <dd>"by under {edge_points} points"</dd>
    </div>
    <div class="failing">
      <dt>"Duty owed"</dt>
      <dd>{short_euros(duty_owed(outlook.lineup, outlook.under))}</dd>
      <dd>"this month"</dd>
    </div>
    <div class="failing">
      <dt>"Duty at stake"</dt>
      <dd>{short_euros(duty_at_stake(outlook.lineup, outlook.under, standings.ending_soon))}</dd>
      <dd>"{standings.ending_soon.size.with_noun("declaration ends", "declarations end")} soon"</dd>
    </div>
  </dl>
}
