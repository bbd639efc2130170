// The rounds that are kept, with the most recently played first.
import json { Json }
import ./bridges { Bridge }
import ./game { Game, SavedGame }
import ./puzzle { Puzzle }
import ./survey { Survey }

const most_kept = 50

// A bridge and a seed are all that it takes to deal the same puzzle again.
pub data Deal { bridge: Bridge, seed: Int }
Deal is Json

pub fn Deal.puzzle(self) -> Puzzle { Puzzle.deal(Frozen.of(Survey(@bridge)), @seed) }

pub data Kept { deal: Deal, game: SavedGame }
Kept is Json { is_saved = true }

// Returns none if the rules couldn't have produced this round.
pub fn Kept.resumed(self) -> Game? { Game.resume(@deal.puzzle(), @game) }

// The bridge's rounds that have a reading, a hint or a theory, and no cart yet.
pub fn unfinished(shelf: [Kept], bridge: Bridge) -> List<Kept> {
  shelf.filter(kept => {
    round = kept.game.round
    kept.deal.bridge == bridge
      and (not round.tried.is_empty() or round.was_helped or not round.theories.is_empty())
      and not round.is_cart_sent
  })
}

// The shelf once a puzzle has been played.
pub fn with_latest(shelf: [Kept], latest: Kept) -> List<Kept> {
  spec others = shelf.filter(kept => kept.deal != latest.deal)
  claim result.size == min(others.size + 1, 50)
  claim result[0] == latest and result[1..] == others[..result.size - 1]

  // Playing one puzzle never costs another its round, unless 49 more have been played since.
  claim every i in 0..min(shelf.size, 49) { shelf[i].deal == latest.deal or result.has(shelf[i]) }

  var updated = shelf.filter(kept => kept.deal != latest.deal)
  updated.truncate(most_kept - 1)
  updated.insert(0, latest)
  updated
}
