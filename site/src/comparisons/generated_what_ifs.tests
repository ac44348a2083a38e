// Calls the search and the rule for exposure, with no page, and compares them with the plain
// calculation on the real fleet, in generated months and what-ifs.
import ../data/fleet { models }
import ../data/offer_table { all_offers }
import ../data/rates { months }
import ../data/suppliers { filings }
import ../reference/calculation { world_in }
import ../reference/currency_moves { is_plainly_exposed }
import ../reference/sourcing { best_choice }
import ../rules/exposure { is_exposed }
import ../rules/plan { cheapest_plan }
import ../rules/scenario { Shifts, WhatIf, conditions_in }
import ../rules/search { Cushion }

// These cover the whole of each slider, and the whole fleet.
type MonthIndex = Int where 0 <= it < 24
type Threshold = Int where 60 <= it <= 90
type ModelIndex = Int where 0 <= it < 17

test "the search finds the calculation's choice, in any month, what-if and cushion" (
  at: ModelIndex,
  month: MonthIndex,
  shifts: Shifts,
  threshold: Threshold,
  cushion: Cushion,
) {
  set_time_limit(3m)
  under = conditions_in(months[month], filings, WhatIf { threshold, shifts })
  found = cheapest_plan([models[at]], all_offers, under, cushion)
  expect found.choice_for(models[at], all_offers).numbers()
    == best_choice(world_in(month, shifts, threshold), models[at], cushion)
}

test "just the calculation's cars are exposed, in any month and what-if" (
  month: MonthIndex,
  shifts: Shifts,
  threshold: Threshold,
) {
  set_time_limit(3m)
  under = conditions_in(months[month], filings, WhatIf { threshold, shifts })
  expect models.filter(it => is_exposed(it, under, months[month], shifts)).map(it => it.name)
    == models.filter(it => is_plainly_exposed(it, month, shifts, threshold)).map(it => it.name)
}
