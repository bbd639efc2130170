// The way that was last freely picked, which the browser keeps for new rounds.
import storage
import ./rules/round { Way }

live saved = storage.slot("soft-strut-way", Way.guided)

pub fn way() -> Way { @saved.value }
pub fn record(picked: Way) { @saved.set(picked) }
