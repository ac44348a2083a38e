// The suppliers whose declarations the analyst is asking about.
pub var picked = List<Text>()

// A second click on the only supplier that's picked lets go of it.
pub fn pick_only(supplier: Str) {
  @picked = if @picked == [supplier] { [] } else { [supplier] }
}

pub fn include(supplier: Str, is_included: Bool) {
  @picked.retain(other => other != supplier)
  if is_included { @picked.push(supplier) }
}
