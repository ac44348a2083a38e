// README.md's rules for exposure and for the first model to fail, worked out plainly.
import ../rules/money { Currency }
import ../rules/parts { Model }
import ./calculation { world_in }

// Tries every place on every slider, as an analyst could. The euro comes first, and has none.
pub fn is_plainly_exposed(car: Model, month: Int, shifts: [Int], threshold: Int) -> Bool {
  if world_in(month, shifts, threshold).margin(car) < 200 { return false }
  for slider in 1..shifts.size {
    for place in -20..=20 {
      if (place - shifts[slider]).abs() > 5 { continue }
      var moved: List<Int> = shifts
      moved[slider] = place
      if not world_in(month, moved, threshold).is_free(car) { return true }
    }
  }

  false
}

// Lists every place on the slider that changes a verdict, and keeps those nearest to its thumb.
pub fn tipping(
  models: [Model],
  currency: Currency,
  month: Int,
  shifts: [Int],
  threshold: Int,
) -> List<(List<Text>, Int)> {
  (world, thumb) = (world_in(month, shifts, threshold), shifts[Int(currency)])
  var found = List<(List<Text>, Int)>()
  for shift in -20..=20 {
    moved = world.with_rate(currency, month, shift)
    tipped = models.filter(model => moved.is_free(model) != world.is_free(model))
    if not tipped.is_empty() { found.push((tipped.map(model => model.name), shift)) }
  }

  nearest = found.map(((_, shift)) => (shift - thumb).abs()).min()
  found.filter(((_, shift)) => (shift - thumb).abs() == nearest)
}
