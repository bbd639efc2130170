// The game that's being played, and what the views need of it.
import router
import storage
import widgets/dialog
import widgets/toasts
import ./deals
import ./honors
import ./preference
import ./rules/bridges { Bridge }
import ./rules/game { Game, SavedGame }
import ./rules/gauges { Gauge }
import ./rules/grip { Piece }
import ./rules/history { Step }
import ./rules/puzzle { Puzzle }
import ./rules/round { Round, Way }
import ./rules/shelf { Deal }
import ./rules/strain
import ./rules/survey { Survey }
import ./rules/theory { Theory }
import ./saves
import ./rules/mark { Mark }

pub var deal = deals.in_address()
var game = game_for(@deal)

// What the browser had kept of the game when this tab last looked.
var kept: SavedGame? = saves.find(@deal)

// The cart's trip only plays out on the page that sent it.
pub var is_cart_rolling = false

// The move that Undo last took back in this puzzle, and how many it has taken back in all.
pub var undone: Step? = none
pub var undo_count = 0

pub live round = @game.round
pub live setup = @game.setup
pub live grip = @game.grip
pub live can_undo = @game.can_undo()

// Only a solo round has the pencil.
pub live marks = if @round.way == :solo { @game.marks } else { Map() }

pub live survey = @round.puzzle.survey
pub live bridge = @survey.bridge
pub live truss = @survey.truss

pub live guidance = @round.guidance()
pub live misses = @round.theories.map(theory => @round.first_miss(theory))
pub live sound_reading = @survey.sound.reading(@setup)
pub live reading = @round.known_reading(@setup)

// What leaving would lose, such as "readings and theories".
pub live unsaved: Text? = unsaved_in(@round, @kept)

pub live movements = @game.movements()
pub live verdict = @round.verdict()

fn unsaved_in(played: Round, saved: SavedGame?) -> Text? {
  if played.is_cart_sent { return none }
  (tried, named) = (saved?.round.tried else [], saved?.round.theories else [])
  var lost = List<Text>()
  if played.notes.any(note => not tried.has(note.setup)) { lost.push("readings") }
  if played.theories.any(theory => not named.has(theory)) { lost.push("theories") }
  if lost.is_empty() { none } else { lost.join(" and ") }
}

task keep_deal_in_address {
  restart on @deal

  deals.put_in_address(@deal)
}

task ask_before_losing_work {
  restart on @unsaved

  lost = copy (@unsaved else return)
  await router.ask_before_leaving("Leave this bridge? Your {lost} will be lost.")
}

// Carries on the deal's round, if one has been kept.
fn game_for(dealt: Deal) -> Game {
  puzzle = dealt.puzzle()
  if saves.find(dealt) is some(saved) and Game.resume(puzzle, saved) is some(resumed) {
    return resumed
  }

  var fresh = Game(puzzle)
  fresh.pick_way(preference.way())
  fresh
}

pub fn go_to(chosen: Bridge) { open(deals.to_play(chosen)) }
pub fn play_again() { open(deals.unplayed(@bridge)) }

fn open(dealt: Deal) {
  @deal = dealt
  @game = game_for(@deal)
  @kept = saves.find(@deal)
  @is_cart_rolling = false
  @undone = none
}

live other_tabs = storage.watch(saves.key, on.outside_change: hear_other_tab())

fn hear_other_tab() {
  catch_up()
  honors.catch_up()
}

fn catch_up() {
  found = saves.find(@deal)

  // Taking in the same game again would undo a pick that couldn't be saved.
  if found == @kept { return }
  @kept = found
  if found is some(saved) { @game.catch_up(saved) }
}

// Moves are made through here, so that none goes unsaved. A tab that was asleep may not have heard
// what another has done, so it catches up first.
fn make_move(move: fn(edit Game)) {
  catch_up()
  if @round.is_cart_sent { return }
  before = @game.saved()
  move(edit @game)
  after = @game.saved()
  if after != before and saves.keep(@deal, after) { @kept = after }
}

pub fn hang_coin(joint: Int) {
  if @setup.coins.in_purse() == 0 { toasts.show("All six coins are hanging. Lift one first.") }
  make_move(game => game.hang_coin(joint))
}

pub fn lift_coin(joint: Int) { make_move(game => game.lift_coin(joint)) }
pub fn lift_all_coins() { make_move(game => game.lift_all_coins()) }
pub fn move_gauge(gauge: Gauge, joint: Int) { make_move(game => game.move_gauge(gauge, joint)) }
pub fn set_up_again(note: Int) { make_move(game => game.set_up_again(note)) }

pub fn pick_up(piece: Piece) { make_move(game => game.pick_up(piece)) }
pub fn let_go() { make_move(game => game.let_go()) }
pub fn put_back() { make_move(game => game.put_back()) }

// This comes with every move of the pointer, and changes nothing that's saved.
pub fn drag_to(joint: Int) { @game.drag_to(joint) }

pub fn undo() {
  make_move(game => {
    step = game.undo() else return
    if step.move is :pencil(_, _) and game.round.way == :guided {
      toasts.show("That took back a pencil mark, which a guided round doesn't show.")
    }

    @undone = step
    @undo_count += 1
  })
}

pub fn take_reading() { make_move(game => game.take_reading()) }
pub fn take_hint() { make_move(game => game.take_hint()) }

pub action pick_way(way: Way) {
  skip if running

  // Another tab may have taken a reading, and then this one has to ask.
  make_move(game => game.pick_way(way))
  if @round.is_way_free() { preference.record(way) }
  if way == @round.way or way == :solo or @round.is_cart_sent { return }

  detail = "The page will show the suspects. This round can't go back to Solo, or earn the medal."
  if await dialog.confirm("Turn this round guided?", detail: detail, accept: "Turn guided") {
    turn_guided()
  }
}

// If the kept round stayed solo, a reload would bring it back with its suspects known.
fn turn_guided() {
  catch_up()
  before = copy @game
  make_move(game => game.turn_guided())
  if @kept?.round.way == :solo and before.round.way != @round.way {
    @game = before
    toasts.show("The browser couldn't save that, so this round is still solo.")
  }
}

pub fn name_theory(theory: Theory) {
  make_move(game => {
    if game.round.theories.has(theory) {
      toasts.show("That theory is already named, so nothing was spent.")
    } else if game.round.theories_left() == 0 {
      toasts.show("No theories are left in this round.")
    }

    game.name_theory(theory)
  })
}

pub fn pencil(strut: Int, mark: Mark?) { make_move(game => game.pencil(strut, mark)) }

pub fn toggle_spare(strut: Int) {
  make_move(game => {
    if not game.toggle_spare(strut) { toasts.show("Both spares are in use. Take one back first.") }
  })
}

pub action send_cart() {
  skip if running

  if @round.replaced.size < @bridge.fewest {
    detail = "At least one soft strut is still in the bridge."
    if not await dialog.confirm("Send the cart anyway?", detail: detail, accept: "Send it") {
      return
    }
  }

  make_move(game => {
    game.send_cart()
    @is_cart_rolling = true
  })

  honors.award(@round)
  if @kept?.round.is_cart_sent != true and not honors.has_failed_to_save() {
    toasts.show("The end of this round couldn't be saved.", kind: :error, duration: 0s)
  }

  Window.scroll_into_view("scene")
}

pub fn end_trip() { @is_cart_rolling = false }
