// The declarations that need chasing: those that are about to end, and those that are missing.
import ../rules/duty { duty_at_stake, duty_saved }
import ../state/outlook
import ../state/picking
import ../state/standings
import ../wording { short_euros, standing_text }

pub view Watchlist() {
  <section class="panel watchlist" aria-label="Declarations to chase">
    <header>
      <h2>"Declarations to chase"</h2>
      <p>
        "Duty a month on the whole fleet. A heading is for all of its suppliers at once, with each car counted once."
      </p>
    </header>
    <Group
      title="Ending within {standings.months_ahead} months"
      names={standings.ending_soon}
      is_ending={true}
    />
    <Group title="Lapsed or never filed" names={standings.undeclared} is_ending={false}/>
  </section>
}

view Group(title: Str, names: List<Text>, is_ending: Bool) {
  fn worth(suppliers: [Text]) -> Text {
    if is_ending {
      return "{short_euros(duty_at_stake(outlook.lineup, outlook.under, suppliers))} at stake"
    }

    "{short_euros(duty_saved(outlook.lineup, outlook.under, suppliers))} to save"
  }

  <div class="group" class.ending={is_ending}>
    <button class="plain entry all" disabled={names.is_empty()} on.click={picking.pick_all(names)}>
      <span class="label">{title}</span>
      <span class="worth">
        if names.is_empty() { "None" } else { {worth(names)} }
      </span>
    </button>
    for name in names {
      <button class="plain entry" on.click={picking.pick_all([name])}>
        <span>
          <span class="label">{name}</span>
          <small>{standing_text(standings.of(name))}</small>
        </span>
        <span class="worth">{worth([name])}</span>
      </button>
    }
  </div>
}
