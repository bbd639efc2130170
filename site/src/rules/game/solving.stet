// The moves that work toward the answer, from picking the way to sending the cart. All but the
// pencil go to the round, which has their rules.
part of game

// The puzzle, the way and the notebook, which the stars go by, are as they were.
spec fn keeps_notebook(before: Round, after: Round) -> Bool {
  identical(after.puzzle, before.puzzle) and after.way == before.way and after.notes == before.notes
}

pub fn Game.pick_way(edit self, way: Way) {
  claim @round.way == old (if @round.is_way_free() { way } else { @round.way })

  @round.pick_way(way)
}

pub fn Game.turn_guided(edit self) {
  claim @round.way == old (if @round.is_cart_sent { @round.way } else { :guided })

  @round.turn_guided()
}

pub fn Game.take_reading(edit self) {
  claim @setup == old @setup and identical(@round.puzzle, old @round.puzzle)
  claim @round.was_helped == old @round.was_helped and @round.way == old @round.way
  claim @round.notes.size == old (@round.notes.size + if @round.can_read(@setup) { 1 } else { 0 })
  claim if old @round.can_read(@setup) {
    @round.has_read(@setup)
  } else {
    identical(self, old self)
  }

  @round.take_reading(@setup)
}

pub fn Game.take_hint(edit self) {
  claim keeps_notebook(old @round, @round)
  claim if @round.way == :solo {
    identical(self, old self)
  } else {
    (@round.was_helped or @round.is_cart_sent) and not @round.has_read(@setup)
  }

  if @round.way == :solo { return }
  hint = @round.ask_for_hint()
  @set_up(:hint, hint)
}

pub fn Game.name_theory(edit self, theory: Theory) {
  claim keeps_notebook(old @round, @round) and @round.replaced == old @round.replaced
  claim @round.theories
    == old (if @round.can_name(theory) { @round.theories + [theory] } else { @round.theories })

  @round.name_theory(theory)
}

// Marks the strut, or with none, rubs its mark out.
pub fn Game.pencil(edit self, strut: Int, mark: Mark?) {
  require 0 <= strut < @round.puzzle.survey.truss.struts.size
  spec is_taken = old (@round.way == :solo and not @round.is_cart_sent)
  claim identical(self, Game { ..old self, marks: @marks, steps: @steps })
  claim every other: Int {
    @marks.get(other) == (if is_taken and other == strut { mark } else { old @marks.get(other) })
  }

  if @round.way != :solo or @round.is_cart_sent { return }
  before = @layout()
  if mark is some(made) { @marks[strut] = made } else { _ = @marks.swap_remove(strut) }
  remember(edit @steps, :pencil(strut, mark), before, @layout())
}

// With only one spare, choosing another strut moves the spare there. Returns false if there's no
// spare to fit, or it's too late.
pub fn Game.toggle_spare(edit self, strut: Int) -> Bool {
  require 0 <= strut < @round.puzzle.survey.truss.struts.size
  claim keeps_notebook(old @round, @round) and @round.was_helped == old @round.was_helped
  claim @setup == old @setup and @round.is_cart_sent == old @round.is_cart_sent

  // A spare that isn't in use can always be fitted, and fitting it doesn't take another one out.
  claim if old (not @round.is_cart_sent
      and @round.replaced.size < @round.puzzle.survey.bridge.most) {
    result and every other in old @round.replaced { other == strut or @round.replaced.has(other) }
  }

  claim if result {
    @round.replaced.has(strut) != old @round.replaced.has(strut)
  } else {
    @round.replaced == old @round.replaced
  }

  before = @layout()
  if @round.puzzle.survey.bridge.most == 1 and @round.replaced is [fitted] and fitted != strut {
    _ = @round.toggle_spare(fitted)
  }

  is_toggled = @round.toggle_spare(strut)
  remember(edit @steps, :spare(strut), before, @layout())
  is_toggled
}

pub fn Game.send_cart(edit self) {
  claim keeps_notebook(old @round, @round) and @round.was_helped == old @round.was_helped
  claim @round.is_cart_sent and @round.replaced == old @round.replaced
  claim @setup.coins.hung() == 0

  @lift_all_coins()
  @round.send_cart()
}
