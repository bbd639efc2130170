// How each move is remembered, and taken back.
part of game

// No earlier step is lost, and there's a new one just when the layout has changed. There can be two
// if a drag was cut short, and the second then goes back to where the drag had got to.
spec fn is_remembered(before: Game, after: Game) -> Bool {
  count = before.steps.size
  after.steps.starts_with(before.steps)
    and if after.steps.size == count {
      after.layout() == before.layout()
    } else if after.steps.size == count + 1 {
      after.steps[count].before == before.layout() and after.layout() != before.layout()
    } else {
      after.steps.size == count + 2
        and before.is_mid_drag()
        and after.steps[count].before == before.layout()
        and after.steps[count + 1].before == Layout { ..before.layout(), setup: before.setup }
    }
}

// A drag that isn't finished is left out, since it only becomes a move when it ends.
fn Game.layout(self) -> Layout {
  Layout { setup: @grip?.before else @setup, replaced: @round.replaced, marks: @marks }
}

// A move that changed nothing isn't counted.
fn remember(edit steps: List<Step>, move: Move, take before: Layout, after: Layout) {
  if before != after { steps.push(Step { move, before }) }
}

pub fn Game.can_undo(self) -> Bool {
  not @round.is_cart_sent and (not @steps.is_empty() or @is_mid_drag())
}

// Takes back the last move, which may be a drag that's still going on. Returns none if there isn't
// one, or it's too late.
pub fn Game.undo(edit self) -> Step? {
  claim (result is none) == old (@round.is_cart_sent or (@steps.is_empty() and not @is_mid_drag()))
  claim if result is some(step) {
    @grip is none
      and @layout() == step.before
      and if old @is_mid_drag() {
        step.before == old @layout() and @steps == old @steps
      } else {
        @steps + [step] == old @steps
      }
  } else {
    identical(self, old self)
  }

  // No reading, hint, theory or cart is given back, and the way stays.
  claim is_same_but_for_spares(old @round, @round)

  if not @can_undo() { return none }
  @let_go()
  step = @steps.pop() else panic("there's no move to take back")
  @setup = step.before.setup
  @marks = step.before.marks
  @round.refit_spares(step.before.replaced)
  step
}

// Every move is remembered, so this covers them all. Undo puts each coin, gauge, spare and mark
// back, and leaves the earlier moves to be taken back in their turn.
pub proof fn undo_takes_a_move_back(before: Game, moved: Game) {
  require is_remembered(before, moved) and before.grip is none and moved.grip is none
  require moved.layout() != before.layout() and not moved.round.is_cart_sent

  spec after = after_undoing(moved)
  claim after.setup == before.setup and after.round.replaced == before.round.replaced
  claim after.marks == before.marks and after.steps == before.steps
}

// So it is with a whole drag, whichever joints it passes over.
pub proof fn a_drag_is_one_move(before: Game, piece: Piece, path: List<Int>) {
  require before.grip is none

  spec moved = after_dragging(before, piece, path)
  claim is_remembered(before, moved) and moved.grip is none
}

spec fn after_undoing(moved: Game) -> Game {
  var game = moved
  _ = game.undo()
  game
}

fn after_dragging(before: Game, piece: Piece, path: [Int]) -> Game {
  proved require before.grip is none
  claim is_remembered(before, result) and result.grip is none

  var game = before
  game.pick_up(piece)
  for joint in path {
    invariant game.steps == before.steps and game.layout() == before.layout()

    game.drag_to(joint)
  }

  game.let_go()
  game
}
