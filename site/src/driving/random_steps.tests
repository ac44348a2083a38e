// Steps for the seeded random sessions.
import random { Rng }
import ../data/fleet { models }
import ../data/suppliers { Supplier }
import ../reference/sourcing { open_numbers }
import ../reference/steps { Step }
import ../rules/agreement { Country }
import ../rules/money { Currency }

// None of these matches a name only once its accents are dropped.
const searches: List<Text> = ["", "", "", "vistula", "ch", "ing", "nobody"]

// The numbers cover the whole of each slider.
pub fn random_step(edit rng: Rng) -> Step {
  match rng.below(20) {
    0..=2 => :month(rng.below(24))
    3 => :threshold(rng.between(60, 90))
    4..=6 => :shift(Currency.all[rng.between(1, 8)], rng.between(-20, 20))
    7 => :back_to_records
    8 | 9 => :pick(one_of(edit rng, Supplier.all).label)
    10 | 11 => :include(one_of(edit rng, Supplier.all).label)
    12 | 13 => :chase(rng.chance(0.5))
    14 => :close_impact
    else => random_narrowing(edit rng)
  }
}

// A step that changes the plan, its cushion or its switch.
pub fn random_planning(edit rng: Rng) -> Step {
  match rng.below(12) {
    0..=4 => {
      at = rng.below(models.size)
      :offer(at, one_of(edit rng, open_numbers(models[at])))
    }
    5 | 6 => :cushion(rng.between(0, 5))
    7..=9 => :find_plan
    10 => :switch_plan
    else => :clear_plan
  }
}

// A step for a session that plans, takes changes back and sometimes starts afresh.
pub fn random_undoing(edit rng: Rng) -> Step {
  match rng.below(20) {
    0 => :reload
    1 => :month(rng.below(24))
    2 => :back_to_records
    3..=7 => :undo
    else => random_planning(edit rng)
  }
}

// A step that only changes what the charts show.
pub fn random_narrowing(edit rng: Rng) -> Step {
  match rng.below(6) {
    0..=2 => {
      (one, other) = (rng.between(-20, 20), rng.between(-20, 20))
      :brush(min(one, other), max(one, other))
    }
    3 => :country(one_of(edit rng, Country.all).label)
    4 => :component(one_of(edit rng, one_of(edit rng, models).components).title())
    else => :search(one_of(edit rng, searches))
  }
}

fn one_of<T: Copy>(edit rng: Rng, items: [T]) -> T { items[rng.below(items.size)] }
