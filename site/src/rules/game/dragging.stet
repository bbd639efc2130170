// A drag, from picking a piece up until it's let go or put back.
part of game

// Whether a drag has taken its piece somewhere new.
fn Game.is_mid_drag(self) -> Bool { @grip is some(grip) and @setup != grip.before }

pub fn Game.pick_up(edit self, piece: Piece) {
  claim identical(@round, old @round) and @setup == old @setup
  claim if @takes_pieces(Grip { piece, before: @setup }.home()) {
    @grip == Grip { piece, before: @setup }
  }

  grip = Grip { piece, before: @setup }
  if not @takes_pieces(grip.home()) { return }
  @let_go()
  @grip = grip
}

// The piece is on `joint`, and all else is as it was before the drag, but for a gauge that it has
// changed places with.
spec fn is_carried_to(grip: Grip, joint: Int, setup: Setup) -> Bool {
  before = grip.before
  match grip.piece {
    :gauge(gauge) =>
      setup.coins == before.coins and setup.gauges == before.gauges.moved(gauge, joint)
    :stack(from) => setup.gauges == before.gauges and every j, stack in setup.coins.stacks {
      stack
        == (if j == from { 0 } else { before.coins.stacks[j] })
          + (if j == joint { before.coins.stacks[from] } else { 0 })
    }
  }
}

pub fn Game.drag_to(edit self, joint: Int) {
  claim identical(@round, old @round) and @grip == old @grip
  claim if @grip is some(grip) and @takes_pieces(joint) {
    is_carried_to(grip, joint, @setup)
  } else {
    @setup == old @setup
  }

  if @grip is some(grip) and @takes_pieces(joint) { @setup = grip.setup_at(joint) }
}

pub fn Game.let_go(edit self) {
  claim identical(self, Game { ..old self, grip: none, steps: @steps })

  piece = copy (@grip?.piece else return)
  before = @layout()
  @grip = none
  remember(edit @steps, :drag(piece), before, @layout())
}

pub fn Game.put_back(edit self) {
  claim identical(@round, old @round) and @grip is none
  claim @setup == old (@grip?.before else @setup) and @steps == old @steps

  if @grip.take() is some(grip) { @setup = grip.before }
}
