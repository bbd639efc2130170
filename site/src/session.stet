// The puzzle that's open. Its game is saved after every move, and takes in what other tabs save.
import router
import storage
import ./deals
import ./honors
import ./preference
import ./rules/game { Game, SavedGame }
import ./rules/round { Round }
import ./rules/shelf { Deal }
import ./saves

// `kept` is what the browser had of the game when this tab last looked.
type Session { deal: Deal, game: Game, kept: SavedGame? }

// Carries on the deal's round, if one has been kept.
fn Session.new(deal: Deal) -> Session {
  (puzzle, kept) = (deal.puzzle(), saves.find(deal))
  if kept is some(saved) and Game.resume(puzzle, saved) is some(game) {
    return Session { deal, game, kept }
  }

  var fresh = Game(puzzle)
  fresh.pick_way(preference.way())
  Session { deal, game: fresh, kept }
}

var current = Session(deals.in_address())

pub live deal = @current.deal
pub live game = @current.game

pub fn open(deal: Deal) { @current = Session(deal) }

task keep_deal_in_address {
  restart on @deal

  deals.put_in_address(@deal)
}

// Moves are made through here, so that none goes unsaved. A tab that was asleep may not have heard
// what another has done, so it catches up first.
pub fn make_move(move: fn(edit Game)) {
  catch_up()
  if @current.game.round.is_cart_sent { return }
  before = @current.game.saved()
  move(edit @current.game)
  after = @current.game.saved()
  if after != before and saves.keep(@deal, after) { @current.kept = after }
}

// This comes with every move of the pointer, and changes nothing that's saved.
pub fn drag_to(joint: Int) { @current.game.drag_to(joint) }

// Returns false if that couldn't be saved over a kept solo round. The round then stays solo, since
// a reload would bring it back with its suspects known.
pub fn turn_guided() -> Bool {
  catch_up()
  before = copy @current.game
  make_move(game => game.turn_guided())
  is_refused = @current.kept?.round.way == :solo and before.round.way != @current.game.round.way
  if is_refused { @current.game = before }
  not is_refused
}

live other_tabs = storage.watch(saves.key, on.outside_change: hear_other_tab())

fn hear_other_tab() {
  catch_up()
  honors.catch_up()
}

fn catch_up() {
  found = saves.find(@deal)

  // Taking in the same game again would undo a pick that couldn't be saved.
  if found == @current.kept { return }
  @current.kept = found
  if found is some(saved) { @current.game.catch_up(saved) }
}

pub fn is_cart_saved() -> Bool { @current.kept?.round.is_cart_sent == true }

// What leaving would lose, such as "readings and theories".
pub live unsaved: Text? = unsaved_in(@game.round, @current.kept)

fn unsaved_in(played: Round, saved: SavedGame?) -> Text? {
  if played.is_cart_sent { return none }
  (tried, named) = (saved?.round.tried else [], saved?.round.theories else [])
  var lost = List<Text>()
  if played.notes.any(note => not tried.has(note.setup)) { lost.push("readings") }
  if played.theories.any(theory => not named.has(theory)) { lost.push("theories") }
  if lost.is_empty() { none } else { lost.join(" and ") }
}

task ask_before_losing_work {
  restart on @unsaved

  lost = copy (@unsaved else return)
  await router.ask_before_leaving("Leave this bridge? Your {lost} will be lost.")
}
