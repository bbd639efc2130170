// What the views show of the game, and the moves that they make in it, with the questions and
// notices that go with those.
import widgets/dialog
import widgets/toasts
import ./deals
import ./honors
import ./preference
import ./rules/bridges { Bridge }
import ./rules/gauges { Gauge }
import ./rules/grip { Piece }
import ./rules/history { Step }
import ./rules/mark { Mark }
import ./rules/round { Way }
import ./rules/shelf { Deal }
import ./rules/theory { Theory }
import ./session { make_move }

pub live round = session.game.round
pub live setup = session.game.setup
pub live grip = session.game.grip
pub live can_undo = session.game.can_undo()

// Only a solo round has the pencil.
pub live marks = if @round.way == :solo { session.game.marks } else { Map() }

pub live survey = @round.puzzle.survey
pub live bridge = @survey.bridge
pub live truss = @survey.truss

pub live guidance = @round.guidance()
pub live misses = @round.theories.map(theory => @round.first_miss(theory))
pub live sound_reading = @survey.sound.reading(@setup)
pub live reading = @round.known_reading(@setup)
pub live movements = session.game.movements()
pub live verdict = @round.verdict()

// What has just happened in this puzzle, on this page alone.
data Recent {
  // The move that Undo last took back, and how many it has taken back in all.
  undone: Step? = none,
  undo_count: Int = 0,
  is_cart_rolling: Bool = false,
}

var recent = Recent {}

pub live undone = @recent.undone
pub live undo_count = @recent.undo_count
pub live is_cart_rolling = @recent.is_cart_rolling

pub fn go_to(chosen: Bridge) { open(deals.to_play(chosen)) }
pub fn play_again() { open(deals.unplayed(@bridge)) }

fn open(deal: Deal) {
  session.open(deal)
  @recent = Recent {}
}

pub fn hang_coin(joint: Int) {
  if @setup.coins.in_purse() == 0 { toasts.show("All six coins are hanging. Lift one first.") }
  make_move(game => game.hang_coin(joint))
}

pub fn lift_coin(joint: Int) { make_move(game => game.lift_coin(joint)) }
pub fn lift_all_coins() { make_move(game => game.lift_all_coins()) }
pub fn move_gauge(gauge: Gauge, joint: Int) { make_move(game => game.move_gauge(gauge, joint)) }
pub fn set_up_again(note: Int) { make_move(game => game.set_up_again(note)) }

// Whether the latest drag was called off, so that letting go of it mustn't count as a click.
pub var is_drag_called_off = false

pub fn pick_up(piece: Piece) {
  @is_drag_called_off = false
  make_move(game => game.pick_up(piece))
}

pub fn drag_to(joint: Int) { session.drag_to(joint) }
pub fn let_go() { make_move(game => game.let_go()) }

pub fn call_off_drag() {
  if @grip is none { return }
  @is_drag_called_off = true
  make_move(game => game.put_back())
}

pub fn undo() {
  if @grip is not none { @is_drag_called_off = true }
  make_move(game => {
    step = game.undo() else return
    if step.move is :pencil(_, _) and game.round.way == :guided {
      toasts.show("That took back a pencil mark, which a guided round doesn't show.")
    }

    @recent.undone = step
    @recent.undo_count += 1
  })
}

pub fn take_reading() { make_move(game => game.take_reading()) }
pub fn take_hint() { make_move(game => game.take_hint()) }

pub action pick_way(way: Way) {
  skip if running

  // Another tab may have taken a reading, and then this one has to ask.
  make_move(game => game.pick_way(way))
  if @round.is_way_free() { preference.record(way) }
  if way == @round.way or way == :solo or @round.is_cart_sent { return }

  detail = "The page will show the suspects. This round can't go back to Solo, or earn the medal."
  if not await dialog.confirm("Turn this round guided?", detail: detail, accept: "Turn guided") {
    return
  }

  if not session.turn_guided() {
    toasts.show("The browser couldn't save that, so this round is still solo.")
  }
}

pub fn name_theory(theory: Theory) {
  make_move(game => {
    if game.round.theories.has(theory) {
      toasts.show("That theory is already named, so nothing was spent.")
    } else if game.round.theories_left() == 0 {
      toasts.show("No theories are left in this round.")
    }

    game.name_theory(theory)
  })
}

pub fn pencil(strut: Int, mark: Mark?) { make_move(game => game.pencil(strut, mark)) }

pub fn toggle_spare(strut: Int) {
  make_move(game => {
    if not game.toggle_spare(strut) { toasts.show("Both spares are in use. Take one back first.") }
  })
}

pub action send_cart() {
  skip if running

  if @round.replaced.size < @bridge.fewest {
    detail = "At least one soft strut is still in the bridge."
    if not await dialog.confirm("Send the cart anyway?", detail: detail, accept: "Send it") {
      return
    }
  }

  make_move(game => {
    game.send_cart()
    @recent.is_cart_rolling = true
  })

  honors.award(@round)
  if not session.is_cart_saved() and not honors.has_failed_to_save() {
    toasts.show("The end of this round couldn't be saved.", kind: :error, duration: 0s)
  }

  Window.scroll_into_view("scene")
}

pub fn end_trip() { @recent.is_cart_rolling = false }
