// The theories that a solo player names, and whether each fits the readings.
part of round

// There aren't too many, each suits the bridge, and none is there twice.
pub spec fn could_be_named(survey: Survey, theories: [Theory]) -> Bool {
  theories.size <= survey.bridge.theories_allowed() and every i, theory in theories {
    theory.suits(survey) and every earlier in 0..i { theories[earlier] != theory }
  }
}

pub fn Round.theories_left(self) -> Int {
  @puzzle.survey.bridge.theories_allowed() - @theories.size
}

fn Round.has_room_for(self, theory: Theory) -> Bool {
  @theories_left() > 0 and theory.suits(@puzzle.survey.value) and not @theories.has(theory)
}

pub spec fn Round.can_name(self, theory: Theory) -> Bool {
  @way == :solo
    and not @is_cart_sent
    and theory.suits(@puzzle.survey.value)
    and not @theories.has(theory)
    and @theories.size < @puzzle.survey.bridge.theories_allowed()
}

pub fn Round.name_theory(edit self, theory: Theory) {
  claim @theories == old (if @can_name(theory) { @theories + [theory] } else { @theories })
  claim identical(self, Round { ..old self, theories: @theories })

  if @way == :solo and not @is_cart_sent and @has_room_for(theory) { @theories.push(theory) }
}

// The position of the first note that the theory is more than a mark from, or none if it fits.
pub fn Round.first_miss(self, theory: Theory) -> Int? {
  spec survey = @puzzle.survey.value
  claim every note in @notes[..result else @notes.size] {
    not are_apart(theory.expected(survey, note.setup), note.reading)
  }

  claim if result is some(index) {
    are_apart(theory.expected(survey, @notes[index].setup), @notes[index].reading)
  }

  // The player is never talked out of the truth.
  claim if theory.struts == @puzzle.soft_struts() { result is none }

  @notes.find_where(note => {
    are_apart(theory.expected(@puzzle.survey.value, note.setup), note.reading)
  })
}
