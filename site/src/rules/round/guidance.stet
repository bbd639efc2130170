// What the readings show about the suspects and the struts, and which test a hint sets up.
part of round

// The suspects that fit the first `count` notes.
internal fn Round.suspects_after(self, count: Int) -> List<Int> {
  require 0 <= count <= @notes.size

  // The notebook never crosses off the truth.
  claim result.has(@puzzle.culprit)
  claim every suspect in 0..@puzzle.survey.suspects.size {
    result.has(suspect) == every note in @notes[..count] {
      not are_apart(@puzzle.survey.expected(suspect, note.setup), note.reading)
    }
  }

  survey = @puzzle.survey.value
  prove survey.all_suspects()[@puzzle.culprit] == @puzzle.culprit
  survey.all_suspects().filter(suspect => {
    @notes[..count].all(note => deduction.fits(survey, suspect, note.setup, note.reading))
  })
}

internal fn Round.suspects(self) -> List<Int> {
  // No reading is left out.
  claim every suspect in 0..@puzzle.survey.suspects.size {
    result.has(suspect) == every note in @notes {
      not are_apart(@puzzle.survey.expected(suspect, note.setup), note.reading)
    }
  }

  @suspects_after(@notes.size)
}

internal fn Round.standing_of(self, strut: Int) -> Standing {
  // The player is never told that a soft strut is sound, or that a sound one is soft.
  claim if result == :cleared { not @puzzle.soft_struts().has(strut) }
  claim if result == :guilty { @puzzle.soft_struts().has(strut) }

  // Nor is anything held back that the readings have settled.
  spec blamed = @puzzle.survey.suspects
  claim (result == :cleared)
    == every suspect in @suspects() { not blamed[suspect].struts.has(strut) }
  claim (result == :guilty) == every suspect in @suspects() { blamed[suspect].struts.has(strut) }

  deduction.standing_of(@puzzle.survey.value, @suspects(), strut)
}

// What the page works out for the player. `suspects_after[n]` has those that fit the first n notes,
// and `standings` has one for each strut.
pub data Guidance { suspects_after: List<List<Int>>, standings: List<Standing> }

pub fn Guidance.suspects(self) -> List<Int> { @suspects_after[@suspects_after.size - 1] }

// Until the cart is sent, this is the only way for a view to learn what the readings show.
pub fn Round.guidance(self) -> Guidance? {
  claim (result is none) == (@way == :solo)
  claim if result is some(found) {
    found.suspects_after.size == @notes.size + 1
      and found.suspects() == @suspects()
      and (every count, suspects in found.suspects_after { suspects == @suspects_after(count) })
      and found.standings.size == @puzzle.survey.truss.struts.size
      and every strut, standing in found.standings { standing == @standing_of(strut) }
  }

  if @way == :solo { return none }
  Guidance {
    suspects_after: List.filled_by(@notes.size + 1, count => @suspects_after(count)),
    standings: List.filled_by(@puzzle.survey.truss.struts.size, strut => @standing_of(strut)),
  }
}

// Suggests a test, at the cost of a star.
internal fn Round.ask_for_hint(edit self) -> Setup {
  require @way == :guided
  claim identical(self, Round { ..old self, was_helped: old (@was_helped or not @is_cart_sent) })
  claim result == old @next_hint() and not @has_read(result)

  hint = @next_hint()
  if not @is_cart_sent { @was_helped = true }
  hint
}

fn Round.next_hint(self) -> Setup {
  deduction.best_trial(@puzzle.survey.value, @suspects(), @tried())
}
