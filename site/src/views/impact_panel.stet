// What would happen to the whole fleet if the picked suppliers' declarations changed.
import icons { Icon }
import ../data/suppliers { supplier_named }
import ../rules/agreement { assembly_threshold }
import ../rules/breakdown { bars }
import ../rules/content { margin_of, qualifies }
import ../rules/duty { monthly_duty }
import ../rules/impact { Fall }
import ../rules/ledger { lines_of }
import ../rules/money { to_euros }
import ../rules/parts { Model }
import ../state/brushing
import ../state/inspecting
import ../state/outlook
import ../state/picking
import ../state/standings
import ../wording { euros, points, short_euros, standing_text, who }
import ./stack_bar { Stack, longest_of, split_of }

live turned = picking.asked.turned(outlook.lineup)
live shaken = picking.asked.shaken(outlook.lineup)

pub view ImpactPanel() {
  <section
    id="impact"
    class="panel impact"
    aria-label="Impact"
    class.failing={picking.is_withdrawing}
    class.clear={not picking.is_withdrawing}
  >
    <Heading/>
    if picking.question is none {
      <Imports/>
    } else {
      <Total/>
      <div class="cars" tabindex="0" role="group" aria-label="Cars and assemblies">
        <Lists/>
      </div>
    }
  </section>
}

view Heading() {
  <header>
    <div class="title">
      <h2>{picking.question else who(picking.picked)}</h2>
      <button class="ghost icon small" aria-label="Close the impact" on.click={picking.clear()}>
        <Icon name={icons.x}/>
      </button>
    </div>
    for name in picking.picked {
      country = supplier_named(name).country
      <p class="who">
        if picking.picked.size > 1 { "{name} · " } else { "{country.label} · " }
        {standing_text(standings.of(name))}
      </p>
    }
  </header>
}

// A supplier abroad has no declaration to lose, but its parts still weigh on the cars.
view Imports() {
  live lines = outlook.lineup.flat_map(model => lines_of(model, outlook.under))
  live supplied = bars(@lines.filter(line => picking.picked.has(line.part.supplier)), :component)
  live longest = longest_of(@supplied)

  <p class="total">
    "Nothing is at stake. No declaration can make a part regional if it's made outside the region."
  </p>
  if @supplied.is_empty() {
    <p class="nothing">"The planned cars have none of these parts."</p>
    return
  }

  <h3>"Where these parts go, in a month of the whole fleet"</h3>
  <ul>
    for bar in @supplied {
      <li class="import" tabindex="0" data-tip={split_of(bar)}>
        <span class="name">{bar.label}</span>
        <Stack bar={bar} longest={@longest}/>
        <span class="duty">{short_euros(to_euros(bar.total()))}</span>
      </li>
    }
  </ul>
}

view Total() {
  <div class="total">
    <strong>{euros(picking.asked.duty(outlook.lineup))}</strong>
    if picking.is_withdrawing { " of duty at stake a month" } else { " of duty saved a month" }
    if not @turned.is_empty() {
      <small>
        "That's for the whole fleet. The brushed models have {euros(picking.asked.duty(brushing.brushed))} of it."
      </small>
    }
  </div>
}

view Lists() {
  live verb = if picking.is_withdrawing { "fail" } else { "qualify" }

  if @turned.is_empty() {
    <p>"No model would {@verb} because of this."</p>
  } else {
    <h3>"{@turned.size.with_noun("model", "models")} would {@verb}, with these assemblies"</h3>
    <ul class="turned">
      for model in @turned key model.name { <Car model={model} is_turned={true}/> }
    </ul>
  }
  if not @shaken.is_empty() {
    <h3>"Assemblies would {@verb} here, but the verdict stands"</h3>
    <ul class="shaken">
      for model in @shaken key model.name { <Car model={model} is_turned={false}/> }
    </ul>
  }
}

view Car(model: Model, is_turned: Bool) {
  live falls = picking.asked.falls(model)

  <li>
    <button class="plain name" aria-label="Open {model.name}" on.click={inspecting.open(model)}>
      {model.name}
    </button>
    <span class="shift">
      {points(margin_of(model, outlook.under))}
      if picking.asked.moves(model) {
        " → {points(margin_of(model, picking.supposed))}"
      } else {
        <small>" unchanged"</small>
      }
    </span>
    <span class="duty">
      if is_turned {
        {euros(monthly_duty(model, outlook.under))}
      } else if qualifies(model, outlook.under) {
        "Still free"
      } else {
        "Pays anyway"
      }
    </span>
    <span class="assemblies">
      for at, fall in @falls key at { <Assembly fall={fall}/> }
      if @falls.is_empty() { "No assembly changes sides. The parts alone tip it." }
    </span>
  </li>
}

view Assembly(fall: Fall) {
  (from, to) = if picking.is_withdrawing {
    (fall.before, fall.after)
  } else {
    (fall.after, fall.before)
  }

  <span
    class="assembly"
    data-tip="Its regional share. At {assembly_threshold}% or more, it counts as wholly regional."
  >
    "{fall.name} "
    <small>"{from / 100}% → {to / 100}%"</small>
  </span>
}
