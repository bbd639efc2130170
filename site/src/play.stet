// The round that's being played, and the test that's set up on its bridge.
import router
import widgets/dialog
import widgets/toasts
import ./progress
import ./rules/bridges { Bridge }
import ./rules/coins { Coins }
import ./rules/framework { Framework }
import ./rules/gauges { Gauge, Gauges, Setup }
import ./rules/grip { Grip, Piece }
import ./rules/puzzle { Puzzle }
import ./rules/round { Round }
import ./rules/strain
import ./rules/survey { Survey }
import ./rules/truss { Truss }

const deal_count = 1_000_000

// A bridge and a seed are all that it takes to deal the same puzzle again.
data Deal { bridge: Bridge, seed: Int }

var deal = deal_in_address()
pub var round = round_for(@deal)
pub var setup = first_setup(@deal.bridge.truss())
pub var grip: Grip? = none

// Whether the cart's trip has been shown to its end.
pub var is_finished = false

// The struts that the pointer is on, which light up both on the bridge and in the forecast.
pub var lit_struts: List<Int> = []

pub live survey = @round.puzzle.survey
pub live bridge = @survey.bridge
pub live truss = @bridge.truss()
pub live strains = strain.strains(@truss, @setup.coins.weights())

pub live suspects = @round.suspects()
pub live standings = List.filled_by(@truss.struts.size, strut => @round.standing_of(strut))
pub live sound_reading = @survey.sound.reading(@setup)
pub live reading = @round.known_reading(@setup)

// How the real bridge bends, soft struts and all.
pub live movements =
  Framework(@truss, @round.puzzle.soft_struts()).movements(@setup.coins.weights())

fn deal_in_address() -> Deal {
  named = Bridge.from_name(router.query("bridge") else "") else progress.first_uncrossed()
  Deal { bridge: named, seed: router.query("deal")?.to_int() else Random.below(deal_count) }
}

task keep_deal_in_address {
  restart on @deal

  router.replace("?bridge={@deal.bridge.name}&deal={@deal.seed}")
}

fn round_for(dealt: Deal) -> Round {
  Round(Puzzle.deal(Frozen.of(Survey(dealt.bridge)), dealt.seed))
}

// Hides new faults in the bridge.
pub fn start(chosen: Bridge) {
  // A cart that's still rolling earns its stars.
  if @round.is_cart_sent { finish() }

  @deal = Deal { bridge: chosen, seed: Random.below(deal_count) }
  @round = round_for(@deal)
  @is_finished = false
  @lit_struts = []
  set_up(first_setup(chosen.truss()))
}

fn first_setup(truss: Truss) -> Setup {
  free = truss.free_joints()
  gauges = Gauges { first: free[0], second: free[free.size - 2] }
  Setup { coins: Coins(truss.joints.size), gauges }
}

// Any other change ends a drag, which would undo that change with its next move.
pub fn set_up(take next: Setup) {
  @grip = none
  @setup = next
}

pub fn hang_coin(joint: Int) {
  var next = @setup
  if next.coins.hang(joint) {
    set_up(next)
  } else {
    toasts.show("All six coins are hanging. Lift one first.")
  }
}

pub fn lift_coin(joint: Int) {
  var next = @setup
  if next.coins.lift(joint) { set_up(next) }
}

pub fn lift_all_coins() { set_up(Setup { ..@setup, coins: Coins(@truss.joints.size) }) }

pub fn move_gauge(gauge: Gauge, joint: Int) {
  set_up(Setup { ..@setup, gauges: @setup.gauges.moved(gauge, joint) })
}

pub fn pick_up(piece: Piece) { @grip = Grip { piece, before: @setup } }

pub fn drag_to(joint: Int) {
  if @grip is some(grip) { @setup = grip.setup_at(joint) }
}

pub fn let_go() { @grip = none }

pub fn put_back() {
  if @grip is some(grip) { set_up(grip.before) }
}

pub fn take_reading() { @round.take_reading(@setup) }

pub fn take_hint() { set_up(@round.ask_for_hint()) }

// With only one spare, choosing another strut moves the spare there.
pub fn toggle_spare(strut: Int) {
  if @bridge.most == 1 and @round.replaced is [fitted] and fitted != strut {
    _ = @round.toggle_spare(fitted)
  }

  if not @round.toggle_spare(strut) { toasts.show("Both spares are in use. Take one back first.") }
}

pub action send_cart() {
  skip if running

  if @round.replaced.size < @bridge.fewest {
    detail = "At least one soft strut is still in the bridge."
    if not await dialog.confirm("Send the cart anyway?", detail: detail, accept: "Send it") {
      return
    }
  }

  lift_all_coins()
  @lit_struts = []
  @round.send_cart()
  Window.scroll_into_view("scene")
}

pub fn finish() {
  @is_finished = true
  progress.record(@bridge, @round.stars().size)
}

pub fn light(take struts: List<Int>) { @lit_struts = struts }

pub fn is_lit(suspect: Int) -> Bool {
  @survey.suspects[suspect].struts.any(strut => @lit_struts.has(strut))
}
