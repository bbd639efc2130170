// How a game takes in what another tab has saved of the same puzzle.
part of game

// Takes in what another tab has saved of this puzzle. The two share their way, their readings,
// their hint, their theories and their cart, and each has its own coins, gauges and spares until
// the cart is sent.
pub fn Game.catch_up(edit self, saved: SavedGame) {
  spec other = Game.resume(old @round.puzzle, saved)
  claim if other is some(theirs) and not old @round.is_cart_sent {
    if theirs.round.is_cart_sent {
      identical(self, Game { ..theirs, marks: old @marks })
    } else {
      has_caught_up(old self, theirs.round, self)
    }
  } else {
    identical(self, old self)
  }

  if @round.is_cart_sent { return }
  game = Game.resume(@round.puzzle, saved) else return
  if game.round.is_cart_sent {
    self = Game { ..game, marks: @marks }
  } else {
    @round.catch_up(game.round)
  }
}

// No reading or hint of either round is lost or given back, none is made up, and nothing else
// changes.
spec fn has_caught_up(before: Game, theirs: Round, after: Game) -> Bool {
  (ours, round) = (before.round, after.round)
  identical(round.puzzle, ours.puzzle)
    and round.way == shared_way(ours, theirs)
    and stays_guided(ours, round)
    and shares_theories(ours, theirs, round)
    and round.replaced == ours.replaced
    and not round.is_cart_sent
    and after.setup == before.setup
    and after.grip == before.grip
    and after.steps == before.steps
    and round.was_helped == (ours.was_helped or theirs.was_helped)
    and round.notes.starts_with(ours.notes)
    and (every note in theirs.notes { round.has_read(note.setup) or round.readings_left() == 0 })
    and every note in round.notes { ours.notes.has(note) or theirs.notes.has(note) }
}
