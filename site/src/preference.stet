// The way that was last freely picked, which the browser keeps for new rounds.
import storage
import ./rules/round { Way }

live saved = storage.slot("soft-strut-way", Way.guided, area: :unsent)

// Earlier versions of the page saved here. It's only read, and counts until the next pick.
live legacy = storage.slot("soft-strut-way", Way.guided, area: :local)

pub fn way() -> Way { @saved.found else @legacy.value }
pub fn record(picked: Way) { @saved.set(picked) }
