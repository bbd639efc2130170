// What's saved of a game, and which saved games can be carried on.
part of game

pub data SavedGame { round: SavedRound, setup: Setup, marks: Map<Int, Mark> = Map() }
SavedGame is Json

// A drag that isn't finished is left out, and so are any coins once the cart has been sent.
pub fn Game.saved(self) -> SavedGame {
  var setup = @grip?.before else @setup
  if @round.is_cart_sent { setup.coins = Coins(setup.coins.stacks.size) }
  SavedGame { round: @round.saved(), setup, marks: @marks }
}

// Returns none if the rules couldn't have produced this game.
pub fn Game.resume(puzzle: Puzzle, saved: SavedGame) -> Game? {
  claim if result is some(game) {
    identical(game.round.puzzle, puzzle) and game.saved() == saved and not game.can_undo()
  }

  claim (result is not none)
    == (could_be_played(puzzle.survey.value, saved.round)
      and is_available(puzzle.survey.truss, saved.setup)
      and are_on_struts(puzzle, saved.marks)
      and (not saved.round.is_cart_sent or saved.setup.coins.hung() == 0))

  if not puzzle.survey.allows(saved.setup) or not are_on_struts(puzzle, saved.marks) { return none }
  if saved.round.is_cart_sent and saved.setup.coins.hung() > 0 { return none }
  Game {
    round: try Round.resume(puzzle, saved.round),
    setup: saved.setup,
    grip: none,
    marks: saved.marks,
  }
}

// Every game can be carried on, with the very same round, and so the same figures, suspects and
// stars. The coins and gauges are where they were before any drag.
pub proof fn a_break_changes_nothing(game: Game) {
  spec setup = game.grip?.before else game.setup
  claim if Game.resume(game.round.puzzle, game.saved()) returns resumed {
    resumed is some(after)
      and identical(after.round, game.round)
      and after.grip is none
      and after.marks == game.marks
      and after.setup.gauges == setup.gauges
      and (game.round.is_cart_sent or after.setup == setup)
  }

  survey = game.round.puzzle.survey.value
  prove every i, note in game.round.notes { game.saved().round.tried[i] == note.setup }
  prove could_be_played(survey, game.saved().round)
  prove is_available(survey.truss, game.saved().setup)
  prove not game.round.is_cart_sent or game.saved().setup.coins.hung() == 0
}
