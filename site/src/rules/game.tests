import ./bridges { Bridge }
import ./survey { Survey }

// The footbridge's joints are A to G, and A and G are its supports.
fn footbridge_game() -> Game { Game(Puzzle.deal(Frozen.of(Survey(:footbridge)), 3)) }

test "a support, or a joint that isn't there, takes no coin and no gauge" {
  joint = each(0, 6, -1, 7)
  var game = footbridge_game()
  game.hang_coin(2)
  before = copy game.setup

  game.hang_coin(joint)
  game.lift_coin(joint)
  game.move_gauge(:first, joint)
  for piece in [Piece.stack(2), :probe(:second)] {
    game.pick_up(piece)
    game.drag_to(joint)
    game.let_go()
  }

  game.pick_up(:stack(joint))
  game.drag_to(3)
  expect game.setup == before and game.grip is none
}

test "a coin that's hung during a drag ends the drag, and stays" {
  var game = footbridge_game()
  game.hang_coin(2)
  game.pick_up(:stack(2))
  game.drag_to(3)
  game.hang_coin(1)
  game.drag_to(4)
  game.put_back()
  expect game.setup.coins.stacks == [0, 1, 0, 1, 0, 0, 0]
}

// The proof covers only moves that return, and this shows that they do.
test "a player can set up each of the game's own trials, one after another" {
  var game = Game(Puzzle.deal(Frozen.of(Survey(each(Bridge.all))), 0))
  for trial in copy game.round.puzzle.survey.trials {
    game = after_setting_up(game, trial)
    expect game.setup == trial
  }
}
