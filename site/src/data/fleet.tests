import ../rules/content { qualifies }
import ../rules/duty { duty_owed }
import ../rules/scenario { WhatIf, conditions_in, max_shift }
import ./rates { months }
import ./suppliers { filings }

test "no two models share a name" { expect Set.of(models.map(it => it.name)).size == models.size }

test "every month has models on both sides of the threshold" {
  under = conditions_in(months[each(0..24)], filings, WhatIf {})
  expect 0 < models.count(it => qualifies(it, under)) < models.size
}

test "the harshest what-if can be worked out without overflow" {
  under =
    conditions_in(months[each(0..24)], filings, WhatIf { threshold: 100, shifts: [max_shift; 9] })
  expect duty_owed(models, under) > 0
}
