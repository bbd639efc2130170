// The moves that hang and lift coins, and place the gauges.
part of game

fn Game.takes_pieces(self, joint: Int) -> Bool {
  claim result == is_free(@round.puzzle.survey.truss, joint)

  @round.puzzle.survey.truss.joints.get(joint)?.support == :free
}

// Any other change ends a drag, which would undo that change with its next move.
fn Game.set_up(edit self, move: Move, take next: Setup) {
  proved require is_available(@round.puzzle.survey.truss, next)

  @let_go()
  before = @layout()
  @setup = next
  remember(edit @steps, move, before, @layout())
}

// Nothing but the coins has changed, though a drag may have ended.
spec fn only_coins_moved(before: Game, after: Game) -> Bool {
  identical(after.round, before.round) and after.setup.gauges == before.setup.gauges
}

pub fn Game.hang_coin(edit self, joint: Int) {
  spec is_taken = old (@takes_pieces(joint) and @setup.coins.hung() < purse)
  claim only_coins_moved(old self, self)
  claim every j, stack in @setup.coins.stacks {
    stack == old @setup.coins.stacks[j] + (if is_taken and j == joint { 1 } else { 0 })
  }

  claim @setup.coins.hung() == old @setup.coins.hung() + (if is_taken { 1 } else { 0 })

  var next = @setup
  if @takes_pieces(joint) and next.coins.hang(joint) { @set_up(:hang(joint), next) }
}

pub fn Game.lift_coin(edit self, joint: Int) {
  claim only_coins_moved(old self, self)
  claim every j, stack in @setup.coins.stacks {
    stack == max(old @setup.coins.stacks[j] - (if j == joint { 1 } else { 0 }), 0)
  }

  var next = @setup
  if @takes_pieces(joint) and next.coins.lift(joint) { @set_up(:lift(joint), next) }
}

pub fn Game.lift_all_coins(edit self) {
  claim only_coins_moved(old self, self)
  claim every stack in @setup.coins.stacks { stack == 0 }

  @set_up(:lift_all, Setup { ..@setup, coins: Coins(@setup.coins.stacks.size) })
}

pub fn Game.move_gauge(edit self, gauge: Gauge, joint: Int) {
  claim identical(@round, old @round) and @setup.coins == old @setup.coins
  claim @setup.gauges
    == old (if @takes_pieces(joint) { @setup.gauges.moved(gauge, joint) } else { @setup.gauges })

  if @takes_pieces(joint) {
    @set_up(:place(gauge, joint), Setup { ..@setup, gauges: @setup.gauges.moved(gauge, joint) })
  }
}

// `index` is the note's position in the notebook.
pub fn Game.set_up_again(edit self, index: Int) {
  require 0 <= index < @round.notes.size
  claim identical(@round, old @round) and @setup == @round.notes[index].setup

  @set_up(:set_up_again(index), @round.notes[index].setup)
}

// A fault is fair because some available test shows it, which is only any use if a player can get
// to that test. These moves do, at no cost, from wherever the coins and gauges are.
pub proof fn any_available_test_can_be_set_up(game: Game, wanted: Setup) {
  require is_available(game.round.puzzle.survey.truss, wanted)
  claim after_setting_up(game, wanted).setup == wanted
  claim identical(after_setting_up(game, wanted).round, game.round)
}

fn after_setting_up(before: Game, wanted: Setup) -> Game {
  proved require is_available(before.round.puzzle.survey.truss, wanted)
  claim result.setup == wanted and identical(result.round, before.round)

  var game = before
  game.lift_all_coins()
  for joint, stack in wanted.coins.stacks {
    invariant game.setup.coins.stacks.sum() == wanted.coins.stacks[..joint].sum()
    invariant every j, hung in game.setup.coins.stacks {
      hung == (if j < joint { wanted.coins.stacks[j] } else { 0 })
    }

    // The purse can't run out, since the coins that are wanted came from one purse too.
    prove wanted.coins.stacks[joint + 1..].sum() >= 0
    prove wanted.coins.stacks[..joint].sum() + stack <= purse
    for count in 0..stack {
      invariant game.setup.coins.stacks.sum() == wanted.coins.stacks[..joint].sum() + count
      invariant every j, hung in game.setup.coins.stacks {
        hung == (if j < joint { wanted.coins.stacks[j] } else if j == joint { count } else { 0 })
      }

      game.hang_coin(joint)
    }
  }

  game.move_gauge(:first, wanted.gauges.first)
  game.move_gauge(:second, wanted.gauges.second)
  game
}
