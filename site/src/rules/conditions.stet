// All that a car is judged under. The charts' filters aren't here, so they can't sway a verdict.
import ./agreement { Percent }
import ./money { Rates, Value }
import ./parts { Part }

// `declared` has the suppliers whose declarations are valid, and `threshold` is what a car needs.
pub data Conditions { rates: Rates, declared: Set<Text>, threshold: Percent }

pub fn Conditions.cost(self, part: Part) -> Value { part.price * @rates[Int(part.currency)] }

pub fn Conditions.is_regional(self, part: Part) -> Bool {
  // A part with no valid declaration counts as foreign, and no declaration makes an import
  // regional.
  claim if not @declared.has(part.supplier) { not result }
  claim if not part.made_in.is_in_region { not result }

  part.made_in.is_in_region and @declared.has(part.supplier)
}

// The same conditions, if these suppliers had no declarations.
pub fn Conditions.without(self, suppliers: [Text]) -> Conditions {
  claim result.rates == @rates and result.threshold == @threshold
  claim every name: Text {
    result.declared.has(name) == (@declared.has(name) and not suppliers.has(name))
  }

  var declared = copy @declared
  for supplier in suppliers { _ = declared.swap_remove(supplier) }
  Conditions { ..self, declared }
}

// The same conditions, if these suppliers all had declarations.
pub fn Conditions.including(self, suppliers: [Text]) -> Conditions {
  claim result.rates == @rates and result.threshold == @threshold
  claim every name: Text {
    result.declared.has(name) == (@declared.has(name) or suppliers.has(name))
  }

  var declared = copy @declared
  for supplier in suppliers { declared.add(supplier) }
  Conditions { ..self, declared }
}
