// A round, and the test that's set up on its bridge. Every move that a player makes is a method
// here, so what's claimed of this type holds on the page.
import json { Json }
import ./coins { Coins, purse }
import ./framework { Framework }
import ./gauges { Gauge, Gauges, Setup }
import ./grip { Grip, Piece }
import ./history { Layout, Move, Step }
import ./mark { Mark }
import ./puzzle { Puzzle }
import ./round {
  Round, SavedRound, Way, could_be_fitted, could_be_played, is_same_but_for_spares, shared_way,
  shares_theories, stays_guided,
}
import ./survey { is_available, is_free }
import ./theory { Theory }
import ./vector { Vector }

pub type Game {
  pub readonly round: Round,
  pub readonly setup: Setup,
  pub readonly grip: Grip?,
  pub readonly marks: Map<Int, Mark>,
  // The moves that Undo can take back, oldest first. They aren't saved.
  steps: List<Step> = [],
}
  // No coin or gauge is ever on a support of the truss that was surveyed.
  claim is_available(@round.puzzle.survey.truss, @setup)
  claim every note in @round.notes { is_available(@round.puzzle.survey.truss, note.setup) }
  claim if @grip is some(grip) {
    is_available(@round.puzzle.survey.truss, grip.before)
      and is_free(@round.puzzle.survey.truss, grip.home())
  }
  // No coin is made or lost in a drag, wherever it's dropped.
  claim if @grip is some(grip) { @setup.coins.stacks.sum() == grip.before.coins.stacks.sum() }
  claim are_on_struts(@round.puzzle, @marks)
  // Marks are never corrected, even by another tab.
  claim every method except [pencil, undo] { identical(@marks, old @marks) }
  claim every method except [catch_up] {
    stays_guided(old @round, @round) and @round.theories.starts_with(old @round.theories)
  }
  // However far Undo goes back, it finds nothing that the rules would refuse.
  claim every step in @steps {
    is_available(@round.puzzle.survey.truss, step.before.setup)
      and could_be_fitted(@round.puzzle.survey.value, step.before.replaced)
      and are_on_struts(@round.puzzle, step.before.marks)
  }
  claim every method except [catch_up, undo] { is_remembered(old self, self) }

// No earlier step is lost, and there's a new one just when the layout has changed. There can be two
// if a drag was cut short, and the second then goes back to where the drag had got to.
spec fn is_remembered(before: Game, after: Game) -> Bool {
  count = before.steps.size
  after.steps.starts_with(before.steps)
    and if after.steps.size == count {
      after.layout() == before.layout()
    } else if after.steps.size == count + 1 {
      after.steps[count].before == before.layout() and after.layout() != before.layout()
    } else {
      after.steps.size == count + 2
        and before.is_mid_drag()
        and after.steps[count].before == before.layout()
        and after.steps[count + 1].before == Layout { ..before.layout(), setup: before.setup }
    }
}

fn are_on_struts(puzzle: Puzzle, marks: Map<Int, Mark>) -> Bool {
  marks.all((strut, _) => 0 <= strut < puzzle.survey.truss.struts.size)
}

pub fn Game.new(take puzzle: Puzzle) -> Game {
  claim identical(result.round, Round(puzzle)) and result.setup.coins.hung() == 0
  claim not result.can_undo()

  truss = puzzle.survey.truss
  free = truss.free_joints()
  gauges = Gauges { first: free[0], second: free[free.size - 2] }
  setup = Setup { coins: Coins(truss.joints.size), gauges }
  Game { round: Round(puzzle), setup, grip: none, marks: Map() }
}

pub data SavedGame { round: SavedRound, setup: Setup, marks: Map<Int, Mark> = Map() }
SavedGame is Json

// A drag that isn't finished is left out, and so are any coins once the cart has been sent.
pub fn Game.saved(self) -> SavedGame {
  var setup = @grip?.before else @setup
  if @round.is_cart_sent { setup.coins = Coins(setup.coins.stacks.size) }
  SavedGame { round: @round.saved(), setup, marks: @marks }
}

// Returns none if the rules couldn't have produced this game.
pub fn Game.resume(puzzle: Puzzle, saved: SavedGame) -> Game? {
  claim if result is some(game) {
    identical(game.round.puzzle, puzzle) and game.saved() == saved and not game.can_undo()
  }

  claim (result is not none)
    == (could_be_played(puzzle.survey.value, saved.round)
      and is_available(puzzle.survey.truss, saved.setup)
      and are_on_struts(puzzle, saved.marks)
      and (not saved.round.is_cart_sent or saved.setup.coins.hung() == 0))

  if not puzzle.survey.allows(saved.setup) or not are_on_struts(puzzle, saved.marks) { return none }
  if saved.round.is_cart_sent and saved.setup.coins.hung() > 0 { return none }
  Game {
    round: try Round.resume(puzzle, saved.round),
    setup: saved.setup,
    grip: none,
    marks: saved.marks,
  }
}

// Every game can be carried on, with the very same round, and so the same figures, suspects and
// stars. The coins and gauges are where they were before any drag.
pub proof fn a_break_changes_nothing(game: Game) {
  spec setup = game.grip?.before else game.setup
  claim if Game.resume(game.round.puzzle, game.saved()) returns resumed {
    resumed is some(after)
      and identical(after.round, game.round)
      and after.grip is none
      and after.marks == game.marks
      and after.setup.gauges == setup.gauges
      and (game.round.is_cart_sent or after.setup == setup)
  }

  survey = game.round.puzzle.survey.value
  prove every i, note in game.round.notes { game.saved().round.tried[i] == note.setup }
  prove could_be_played(survey, game.saved().round)
  prove is_available(survey.truss, game.saved().setup)
  prove not game.round.is_cart_sent or game.saved().setup.coins.hung() == 0
}

// Takes in what another tab has saved of this puzzle. The two share their way, their readings,
// their hint, their theories and their cart, and each has its own coins, gauges and spares until
// the cart is sent.
pub fn Game.catch_up(edit self, saved: SavedGame) {
  spec other = Game.resume(old @round.puzzle, saved)
  claim if other is some(theirs) and not old @round.is_cart_sent {
    if theirs.round.is_cart_sent {
      identical(self, Game { ..theirs, marks: old @marks })
    } else {
      has_caught_up(old self, theirs.round, self)
    }
  } else {
    identical(self, old self)
  }

  if @round.is_cart_sent { return }
  game = Game.resume(@round.puzzle, saved) else return
  if game.round.is_cart_sent {
    self = Game { ..game, marks: @marks }
  } else {
    @round.catch_up(game.round)
  }
}

// No reading or hint of either round is lost or given back, none is made up, and nothing else
// changes.
spec fn has_caught_up(before: Game, theirs: Round, after: Game) -> Bool {
  (ours, round) = (before.round, after.round)
  identical(round.puzzle, ours.puzzle)
    and round.way == shared_way(ours, theirs)
    and stays_guided(ours, round)
    and shares_theories(ours, theirs, round)
    and round.replaced == ours.replaced
    and not round.is_cart_sent
    and after.setup == before.setup
    and after.grip == before.grip
    and after.steps == before.steps
    and round.was_helped == (ours.was_helped or theirs.was_helped)
    and round.notes.starts_with(ours.notes)
    and (every note in theirs.notes { round.has_read(note.setup) or round.readings_left() == 0 })
    and every note in round.notes { ours.notes.has(note) or theirs.notes.has(note) }
}

// How the real bridge bends, soft struts and all.
pub fn Game.movements(self) -> List<Vector> {
  puzzle = @round.puzzle
  Framework(puzzle.survey.truss, puzzle.soft_struts()).movements(@setup.coins.weights())
}

fn Game.takes_pieces(self, joint: Int) -> Bool {
  claim result == is_free(@round.puzzle.survey.truss, joint)

  @round.puzzle.survey.truss.joints.get(joint)?.support == :free
}

// A drag that isn't finished is left out, since it only becomes a move when it ends.
fn Game.layout(self) -> Layout {
  Layout { setup: @grip?.before else @setup, replaced: @round.replaced, marks: @marks }
}

// Whether a drag has taken its piece somewhere new.
fn Game.is_mid_drag(self) -> Bool { @grip is some(grip) and @setup != grip.before }

// A move that changed nothing isn't counted.
fn remember(edit steps: List<Step>, move: Move, take before: Layout, after: Layout) {
  if before != after { steps.push(Step { move, before }) }
}

// Any other change ends a drag, which would undo that change with its next move.
fn Game.set_up(edit self, move: Move, take next: Setup) {
  proved require is_available(@round.puzzle.survey.truss, next)

  @let_go()
  before = @layout()
  @setup = next
  remember(edit @steps, move, before, @layout())
}

// Nothing but the coins has changed, though a drag may have ended.
spec fn only_coins_moved(before: Game, after: Game) -> Bool {
  identical(after.round, before.round) and after.setup.gauges == before.setup.gauges
}

pub fn Game.hang_coin(edit self, joint: Int) {
  spec is_taken = old (@takes_pieces(joint) and @setup.coins.hung() < purse)
  claim only_coins_moved(old self, self)
  claim every j, stack in @setup.coins.stacks {
    stack == old @setup.coins.stacks[j] + (if is_taken and j == joint { 1 } else { 0 })
  }

  claim @setup.coins.hung() == old @setup.coins.hung() + (if is_taken { 1 } else { 0 })

  var next = @setup
  if @takes_pieces(joint) and next.coins.hang(joint) { @set_up(:hang(joint), next) }
}

pub fn Game.lift_coin(edit self, joint: Int) {
  claim only_coins_moved(old self, self)
  claim every j, stack in @setup.coins.stacks {
    stack == max(old @setup.coins.stacks[j] - (if j == joint { 1 } else { 0 }), 0)
  }

  var next = @setup
  if @takes_pieces(joint) and next.coins.lift(joint) { @set_up(:lift(joint), next) }
}

pub fn Game.lift_all_coins(edit self) {
  claim only_coins_moved(old self, self)
  claim every stack in @setup.coins.stacks { stack == 0 }

  @set_up(:lift_all, Setup { ..@setup, coins: Coins(@setup.coins.stacks.size) })
}

pub fn Game.move_gauge(edit self, gauge: Gauge, joint: Int) {
  claim identical(@round, old @round) and @setup.coins == old @setup.coins
  claim @setup.gauges
    == old (if @takes_pieces(joint) { @setup.gauges.moved(gauge, joint) } else { @setup.gauges })

  if @takes_pieces(joint) {
    @set_up(:place(gauge, joint), Setup { ..@setup, gauges: @setup.gauges.moved(gauge, joint) })
  }
}

pub fn Game.pick_up(edit self, piece: Piece) {
  claim identical(@round, old @round) and @setup == old @setup
  claim if @takes_pieces(Grip { piece, before: @setup }.home()) {
    @grip == Grip { piece, before: @setup }
  }

  grip = Grip { piece, before: @setup }
  if not @takes_pieces(grip.home()) { return }
  @let_go()
  @grip = grip
}

// The piece is on `joint`, and all else is as it was before the drag, but for a gauge that it has
// changed places with.
spec fn is_carried_to(grip: Grip, joint: Int, setup: Setup) -> Bool {
  before = grip.before
  match grip.piece {
    :gauge(gauge) =>
      setup.coins == before.coins and setup.gauges == before.gauges.moved(gauge, joint)
    :stack(from) => setup.gauges == before.gauges and every j, stack in setup.coins.stacks {
      stack
        == (if j == from { 0 } else { before.coins.stacks[j] })
          + (if j == joint { before.coins.stacks[from] } else { 0 })
    }
  }
}

pub fn Game.drag_to(edit self, joint: Int) {
  claim identical(@round, old @round) and @grip == old @grip
  claim if @grip is some(grip) and @takes_pieces(joint) {
    is_carried_to(grip, joint, @setup)
  } else {
    @setup == old @setup
  }

  if @grip is some(grip) and @takes_pieces(joint) { @setup = grip.setup_at(joint) }
}

pub fn Game.let_go(edit self) {
  claim identical(self, Game { ..old self, grip: none, steps: @steps })

  piece = copy (@grip?.piece else return)
  before = @layout()
  @grip = none
  remember(edit @steps, :drag(piece), before, @layout())
}

pub fn Game.put_back(edit self) {
  claim identical(@round, old @round) and @grip is none
  claim @setup == old (@grip?.before else @setup) and @steps == old @steps

  if @grip.take() is some(grip) { @setup = grip.before }
}

// `index` is the note's position in the notebook.
pub fn Game.set_up_again(edit self, index: Int) {
  require 0 <= index < @round.notes.size
  claim identical(@round, old @round) and @setup == @round.notes[index].setup

  @set_up(:set_up_again(index), @round.notes[index].setup)
}

pub fn Game.take_reading(edit self) {
  claim @setup == old @setup and identical(@round.puzzle, old @round.puzzle)
  claim @round.was_helped == old @round.was_helped and @round.way == old @round.way
  claim @round.notes.size == old (@round.notes.size + if @round.can_read(@setup) { 1 } else { 0 })
  claim if old @round.can_read(@setup) {
    @round.has_read(@setup)
  } else {
    identical(self, old self)
  }

  @round.take_reading(@setup)
}

// The puzzle, the way and the notebook, which the stars go by, are as they were.
spec fn keeps_notebook(before: Round, after: Round) -> Bool {
  identical(after.puzzle, before.puzzle) and after.way == before.way and after.notes == before.notes
}

pub fn Game.pick_way(edit self, way: Way) {
  claim @round.way == old (if @round.is_way_free() { way } else { @round.way })

  @round.pick_way(way)
}

pub fn Game.turn_guided(edit self) {
  claim @round.way == old (if @round.is_cart_sent { @round.way } else { :guided })

  @round.turn_guided()
}

pub fn Game.name_theory(edit self, theory: Theory) {
  claim keeps_notebook(old @round, @round) and @round.replaced == old @round.replaced
  claim @round.theories
    == old (if @round.can_name(theory) { @round.theories + [theory] } else { @round.theories })

  @round.name_theory(theory)
}

// Marks the strut, or with none, rubs its mark out.
pub fn Game.pencil(edit self, strut: Int, mark: Mark?) {
  require 0 <= strut < @round.puzzle.survey.truss.struts.size
  spec is_taken = old (@round.way == :solo and not @round.is_cart_sent)
  claim identical(self, Game { ..old self, marks: @marks, steps: @steps })
  claim every other: Int {
    @marks.get(other) == (if is_taken and other == strut { mark } else { old @marks.get(other) })
  }

  if @round.way != :solo or @round.is_cart_sent { return }
  before = @layout()
  if mark is some(made) { @marks[strut] = made } else { _ = @marks.swap_remove(strut) }
  remember(edit @steps, :pencil(strut, mark), before, @layout())
}

pub fn Game.take_hint(edit self) {
  claim keeps_notebook(old @round, @round)
  claim if @round.way == :solo {
    identical(self, old self)
  } else {
    (@round.was_helped or @round.is_cart_sent) and not @round.has_read(@setup)
  }

  if @round.way == :solo { return }
  hint = @round.ask_for_hint()
  @set_up(:hint, hint)
}

// With only one spare, choosing another strut moves the spare there. Returns false if there's no
// spare to fit, or it's too late.
pub fn Game.toggle_spare(edit self, strut: Int) -> Bool {
  require 0 <= strut < @round.puzzle.survey.truss.struts.size
  claim keeps_notebook(old @round, @round) and @round.was_helped == old @round.was_helped
  claim @setup == old @setup and @round.is_cart_sent == old @round.is_cart_sent

  // A spare that isn't in use can always be fitted, and fitting it doesn't take another one out.
  claim if old (not @round.is_cart_sent
      and @round.replaced.size < @round.puzzle.survey.bridge.most) {
    result and every other in old @round.replaced { other == strut or @round.replaced.has(other) }
  }

  claim if result {
    @round.replaced.has(strut) != old @round.replaced.has(strut)
  } else {
    @round.replaced == old @round.replaced
  }

  before = @layout()
  if @round.puzzle.survey.bridge.most == 1 and @round.replaced is [fitted] and fitted != strut {
    _ = @round.toggle_spare(fitted)
  }

  is_toggled = @round.toggle_spare(strut)
  remember(edit @steps, :spare(strut), before, @layout())
  is_toggled
}

pub fn Game.can_undo(self) -> Bool {
  not @round.is_cart_sent and (not @steps.is_empty() or @is_mid_drag())
}

// Takes back the last move, which may be a drag that's still going on. Returns none if there isn't
// one, or it's too late.
pub fn Game.undo(edit self) -> Step? {
  claim (result is none) == old (@round.is_cart_sent or (@steps.is_empty() and not @is_mid_drag()))
  claim if result is some(step) {
    @grip is none
      and @layout() == step.before
      and if old @is_mid_drag() {
        step.before == old @layout() and @steps == old @steps
      } else {
        @steps + [step] == old @steps
      }
  } else {
    identical(self, old self)
  }

  // No reading, hint, theory or cart is given back, and the way stays.
  claim is_same_but_for_spares(old @round, @round)

  if not @can_undo() { return none }
  @let_go()
  step = @steps.pop() else panic("there's no move to take back")
  @setup = step.before.setup
  @marks = step.before.marks
  @round.refit_spares(step.before.replaced)
  step
}

// Every move is remembered, so this covers them all. Undo puts each coin, gauge, spare and mark
// back, and leaves the earlier moves to be taken back in their turn.
pub proof fn undo_takes_a_move_back(before: Game, moved: Game) {
  require is_remembered(before, moved) and before.grip is none and moved.grip is none
  require moved.layout() != before.layout() and not moved.round.is_cart_sent

  spec after = after_undoing(moved)
  claim after.setup == before.setup and after.round.replaced == before.round.replaced
  claim after.marks == before.marks and after.steps == before.steps
}

// So it is with a whole drag, whichever joints it passes over.
pub proof fn a_drag_is_one_move(before: Game, piece: Piece, path: List<Int>) {
  require before.grip is none

  spec moved = after_dragging(before, piece, path)
  claim is_remembered(before, moved) and moved.grip is none
}

spec fn after_undoing(moved: Game) -> Game {
  var game = moved
  _ = game.undo()
  game
}

fn after_dragging(before: Game, piece: Piece, path: [Int]) -> Game {
  proved require before.grip is none
  claim is_remembered(before, result) and result.grip is none

  var game = before
  game.pick_up(piece)
  for joint in path {
    invariant game.steps == before.steps and game.layout() == before.layout()

    game.drag_to(joint)
  }

  game.let_go()
  game
}

pub fn Game.send_cart(edit self) {
  claim keeps_notebook(old @round, @round) and @round.was_helped == old @round.was_helped
  claim @round.is_cart_sent and @round.replaced == old @round.replaced
  claim @setup.coins.hung() == 0

  @lift_all_coins()
  @round.send_cart()
}

// A fault is fair because some available test shows it, which is only any use if a player can get
// to that test. These moves do, at no cost, from wherever the coins and gauges are.
pub proof fn any_available_test_can_be_set_up(game: Game, wanted: Setup) {
  require is_available(game.round.puzzle.survey.truss, wanted)
  claim after_setting_up(game, wanted).setup == wanted
  claim identical(after_setting_up(game, wanted).round, game.round)
}

fn after_setting_up(before: Game, wanted: Setup) -> Game {
  proved require is_available(before.round.puzzle.survey.truss, wanted)
  claim result.setup == wanted and identical(result.round, before.round)

  var game = before
  game.lift_all_coins()
  for joint, stack in wanted.coins.stacks {
    invariant game.setup.coins.stacks.sum() == wanted.coins.stacks[..joint].sum()
    invariant every j, hung in game.setup.coins.stacks {
      hung == (if j < joint { wanted.coins.stacks[j] } else { 0 })
    }

    // The purse can't run out, since the coins that are wanted came from one purse too.
    prove wanted.coins.stacks[joint + 1..].sum() >= 0
    prove wanted.coins.stacks[..joint].sum() + stack <= purse
    for count in 0..stack {
      invariant game.setup.coins.stacks.sum() == wanted.coins.stacks[..joint].sum() + count
      invariant every j, hung in game.setup.coins.stacks {
        hung == (if j < joint { wanted.coins.stacks[j] } else if j == joint { count } else { 0 })
      }

      game.hang_coin(joint)
    }
  }

  game.move_gauge(:first, wanted.gauges.first)
  game.move_gauge(:second, wanted.gauges.second)
  game
}
