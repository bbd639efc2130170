// What's saved of a round, and which saved rounds can be carried on.
part of round

// What the player has done in a round. It has no figures, since the puzzle gives them again.
pub data SavedRound {
  tried: List<Setup>,
  replaced: List<Int>,
  was_helped: Bool,
  is_cart_sent: Bool,
  way: Way = :guided,
  theories: List<Theory> = [],
}

SavedRound is Json

pub fn Round.saved(self) -> SavedRound {
  SavedRound {
    tried: @tried(),
    replaced: @replaced,
    was_helped: @was_helped,
    is_cart_sent: @is_cart_sent,
    way: @way,
    theories: @theories,
  }
}

// Each test was one that could be set up and was worth a reading, and there weren't too many. The
// spares and the theories keep to their own rules, and a solo round has had no hint.
pub spec fn could_be_played(survey: Survey, saved: SavedRound) -> Bool {
  tried = saved.tried
  tried.size <= survey.bridge.readings_allowed()
    and could_be_fitted(survey, saved.replaced)
    and (saved.way == :guided or not saved.was_helped)
    and could_be_named(survey, saved.theories)
    and every i, setup in tried {
      is_available(survey.truss, setup) and setup.coins.hung() > 0 and any gauge: Gauge {
        every earlier in 0..i { not gives_figure(tried[earlier], setup, gauge) }
      }
    }
}

// Plays a saved round through again. Returns none if the rules refuse any of it.
pub fn Round.resume(puzzle: Puzzle, saved: SavedRound) -> Round? {
  claim if result is some(round) { identical(round.puzzle, puzzle) and round.saved() == saved }
  claim (result is not none) == could_be_played(puzzle.survey.value, saved)

  if saved.way == :solo and saved.was_helped { return none }
  var round = Round(puzzle)
  for count, setup in saved.tried {
    invariant round.notes.size == count and not round.is_cart_sent and round.replaced.is_empty()
    invariant every i, note in round.notes { note.setup == saved.tried[i] }
    invariant every note in round.notes { is_available(puzzle.survey.truss, note.setup) }

    if not puzzle.survey.allows(setup) or round.obstacle_to(setup) is not none { return none }
    round.take_reading(setup)
  }

  spec notes = round.notes
  for count, strut in saved.replaced {
    invariant round.replaced == saved.replaced[..count]
      and round.notes == notes
      and not round.is_cart_sent

    is_bare = 0 <= strut < puzzle.survey.truss.struts.size and not round.replaced.has(strut)
    if not is_bare or not round.toggle_spare(strut) { return none }
  }

  for count, theory in saved.theories {
    invariant round.theories == saved.theories[..count]

    if not round.has_room_for(theory) { return none }
    round.theories.push(theory)
  }

  Round { ..round, way: saved.way, was_helped: saved.was_helped, is_cart_sent: saved.is_cart_sent }
}
