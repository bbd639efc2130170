// A round, with the coins, gauges and marks on its bridge, and the moves that put them there. Every
// move that a player makes is a method of Game, so what's claimed of this type holds on the page.
import json { Json }
import ./coins { Coins, purse }
import ./framework { Framework }
import ./gauges { Gauge, Gauges, Setup }
import ./grip { Grip, Piece }
import ./history { Layout, Move, Step }
import ./mark { Mark }
import ./puzzle { Puzzle }
import ./round {
  Round, SavedRound, Way, could_be_fitted, could_be_played, is_same_but_for_spares, shared_way,
  shares_theories, stays_guided,
}
import ./survey { is_available, is_free }
import ./theory { Theory }
import ./vector { Vector }

part game/setting_up  // Hanging and lifting coins, and placing the gauges.
part game/dragging    // Dragging a stack or a gauge.
part game/solving     // The way, readings, hints, theories, the pencil, spares and the cart.
part game/undo        // Remembering moves, and taking them back.
part game/saving      // What's saved of a game, and how it's carried on.
part game/other_tabs  // What two tabs on one puzzle share.

pub type Game {
  pub readonly round: Round,
  pub readonly setup: Setup,
  pub readonly grip: Grip?,
  pub readonly marks: Map<Int, Mark>,
  // The moves that Undo can take back, oldest first. They aren't saved.
  steps: List<Step> = [],
}
  // No coin or gauge is ever on a support of the truss that was surveyed.
  claim is_available(@round.puzzle.survey.truss, @setup)
  claim every note in @round.notes { is_available(@round.puzzle.survey.truss, note.setup) }
  claim if @grip is some(grip) {
    is_available(@round.puzzle.survey.truss, grip.before)
      and is_free(@round.puzzle.survey.truss, grip.home())
  }
  // No coin is made or lost in a drag, wherever it's dropped.
  claim if @grip is some(grip) { @setup.coins.stacks.sum() == grip.before.coins.stacks.sum() }
  claim are_on_struts(@round.puzzle, @marks)
  // Marks are never corrected, even by another tab.
  claim every method except [pencil, undo] { identical(@marks, old @marks) }
  claim every method except [catch_up] {
    stays_guided(old @round, @round) and @round.theories.starts_with(old @round.theories)
  }
  // However far Undo goes back, it finds nothing that the rules would refuse.
  claim every step in @steps {
    is_available(@round.puzzle.survey.truss, step.before.setup)
      and could_be_fitted(@round.puzzle.survey.value, step.before.replaced)
      and are_on_struts(@round.puzzle, step.before.marks)
  }
  claim every method except [catch_up, undo] { is_remembered(old self, self) }

fn are_on_struts(puzzle: Puzzle, marks: Map<Int, Mark>) -> Bool {
  marks.all((strut, _) => 0 <= strut < puzzle.survey.truss.struts.size)
}

pub fn Game.new(take puzzle: Puzzle) -> Game {
  claim identical(result.round, Round(puzzle)) and result.setup.coins.hung() == 0
  claim not result.can_undo()

  truss = puzzle.survey.truss
  free = truss.free_joints()
  gauges = Gauges { first: free[0], second: free[free.size - 2] }
  setup = Setup { coins: Coins(truss.joints.size), gauges }
  Game { round: Round(puzzle), setup, grip: none, marks: Map() }
}

// How the real bridge bends, soft struts and all.
pub fn Game.movements(self) -> List<Vector> {
  puzzle = @round.puzzle
  Framework(puzzle.survey.truss, puzzle.soft_struts()).movements(@setup.coins.weights())
}
