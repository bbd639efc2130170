// The round that's being played, and the test that's set up on its bridge.
import widgets/toasts
import ./rules/bridges { Bridge }
import ./rules/coins { Coins }
import ./rules/framework { Framework }
import ./rules/gauges { Gauges, Setup }
import ./rules/puzzle { Puzzle }
import ./rules/round { Round }
import ./rules/strain
import ./rules/survey { Survey }
import ./rules/truss { Truss }

pub var round = Round(Puzzle.deal(Frozen.of(Survey(Bridge.footbridge)), Random.below(1_000_000)))
pub var setup = first_setup(Bridge.footbridge.truss())

pub live bridge = @round.puzzle.survey.bridge
pub live truss = @bridge.truss()
pub live strains = strain.strains(@truss, @setup.coins)

// How the real bridge bends, soft struts and all.
pub live movements =
  Framework(@truss, @round.puzzle.soft_struts()).movements(@setup.coins.weights())

fn first_setup(truss: Truss) -> Setup {
  free = truss.free_joints()
  gauges = Gauges { first: free[0], second: free[free.size - 2] }
  Setup { coins: Coins(truss.joints.size), gauges }
}

pub fn hang_coin(joint: Int) {
  if not @setup.coins.hang(joint) { toasts.show("All six coins are hanging. Lift one first.") }
}

pub fn lift_coin(joint: Int) { _ = @setup.coins.lift(joint) }

pub fn lift_all_coins() { @setup.coins = Coins(@truss.joints.size) }
