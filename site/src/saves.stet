// The rounds that the browser keeps. This isn't a `storage.slot`, since one bad round would make
// the whole slot unreadable, and a slot that has failed to save stops hearing other tabs.
import json
import page { StorageArea }
import ./rules/game { SavedGame }
import ./rules/shelf { Deal, Kept }

pub const key = "soft-strut-rounds"

// Unlike :local, this area outlasts a browser that's killed.
const area = StorageArea.unsent

// A round that can't be read is left out.
pub fn all() -> List<Kept> {
  text = Storage.get(area, key) else return []
  rounds = json.try_decode<List<json.RawJson>>(text) else return []
  rounds.filter_map(round => json.try_decode<Kept>(round.text()))
}

pub fn ended() -> List<Kept> { all().filter(kept => kept.game.round.is_cart_sent) }
pub fn find(deal: Deal) -> SavedGame? { all().first_where(kept => kept.deal == deal)?.game }

// Returns false if the browser's storage is full or refused.
pub fn keep(deal: Deal, game: SavedGame) -> Bool {
  Storage.set(area, key, json.encode(shelf.with_latest(all(), Kept { deal, game })))
}
