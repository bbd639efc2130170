// One attempt at a puzzle. This file has what's true of every round, and its parts have the rest.
import json { Json }
import ./crossing { Snap }
import ./deduction { Standing }
import ./gauges { Gauge, Reading, Setup, are_apart, gives_figure, repeats }
import ./puzzle { Puzzle }
import ./survey { Survey, is_available }
import ./theory { Theory }

part round/way         // Guided or Solo, and when that can change.
part round/readings    // The notebook, and which tests are worth a reading.
part round/guidance    // The suspects and the hints, which go by the readings.
part round/theories    // A solo player's guesses, and whether they fit.
part round/spares      // The struts that are being replaced.
part round/ending      // The cart, what it finds, the explanation, the stars and the medal.
part round/saving      // What's saved of a round, and how it's carried on.
part round/other_tabs  // What two tabs on one puzzle share.

pub type Round {
  pub readonly puzzle: Puzzle,
  pub readonly way: Way,
  pub readonly notes: List<Note>,
  pub readonly theories: List<Theory>,
  pub readonly replaced: List<Int>,
  pub readonly was_helped: Bool,
  pub readonly is_cart_sent: Bool,
}
  // A note can lend one of its figures to another test only because both were really worked out.
  claim every note in @notes { @puzzle.reading(note.setup) returns _ }
  claim every note in @notes { note.reading == @puzzle.reading(note.setup) }
  claim @notes.size <= @puzzle.survey.bridge.readings_allowed()
  // No reading is ever wasted on an empty bridge, and each gives a figure that's new.
  claim every note in @notes { note.setup.coins.hung() > 0 }
  claim every later in 0..@notes.size {
    any gauge: Gauge {
      every earlier in 0..later {
        not gives_figure(@notes[earlier].setup, @notes[later].setup, gauge)
      }
    }
  }
  claim could_be_fitted(@puzzle.survey.value, @replaced)
  claim @way == :guided or not @was_helped
  claim every method { stays_guided(old self, self) }
  claim could_be_named(@puzzle.survey.value, @theories)
  // No theory is lost or given back.
  claim every method except [catch_up] { @theories.starts_with(old @theories) }

pub fn Round.new(take puzzle: Puzzle) -> Round {
  claim identical(result.puzzle, puzzle) and result.notes.is_empty() and result.replaced.is_empty()
  claim not result.was_helped and not result.is_cart_sent and result.way == :guided
  claim result.theories.is_empty()

  Round {
    puzzle,
    way: :guided,
    notes: [],
    theories: [],
    replaced: [],
    was_helped: false,
    is_cart_sent: false,
  }
}

// Two rounds that have read the same figures tell the player the same things, whichever struts are
// soft in each.
pub proof fn only_readings_tell(
  a: Round,
  b: Round,
  setup: Setup,
  strut: Int,
  count: Int,
  theory: Theory,
) {
  require identical(a.puzzle.survey, b.puzzle.survey) and a.notes == b.notes
  require not a.is_cart_sent and not b.is_cart_sent and 0 <= count <= a.notes.size
  claim a.known_reading(setup) == b.known_reading(setup)
  claim a.obstacle_to(setup) == b.obstacle_to(setup)
  claim a.suspects_after(count) == b.suspects_after(count)
  claim a.standing_of(strut) == b.standing_of(strut)
  claim a.next_hint() == b.next_hint()
  claim a.stars() == b.stars()
  claim a.first_miss(theory) == b.first_miss(theory)
}
