// Sending the cart, and all that follows: the verdict, the explanation, the stars and the medal.
part of round

pub fn Round.send_cart(edit self) {
  claim identical(self, Round { ..old self, is_cart_sent: true })

  @is_cart_sent = true
}

// The soft struts that are still in the bridge once the spares are in.
fn Round.missed(self) -> List<Int> {
  claim every strut: Int {
    result.has(strut) == (@puzzle.soft_struts().has(strut) and not @replaced.has(strut))
  }

  @puzzle.soft_struts().filter(strut => not @replaced.has(strut))
}

// Returns none if the cart would get across.
fn Round.snap(self) -> Snap? {
  claim (result is none) == every strut in @puzzle.soft_struts() { @replaced.has(strut) }
  claim if result is some(snap) {
    @puzzle.soft_struts().has(snap.strut) and not @replaced.has(snap.strut)
  }

  crossing.first_snap(@puzzle.survey.truss, @missed())
}

// What the cart finds out.
pub data Verdict { soft: List<Int>, missed: List<Int>, snap: Snap? }

// This is the only way for a view to learn the faults.
pub fn Round.verdict(self) -> Verdict? {
  claim (result is none) == not @is_cart_sent
  claim if result is some(verdict) {
    verdict.soft == @puzzle.soft_struts()
      and verdict.missed == @missed()
      and verdict.snap == @snap()
  }

  if not @is_cart_sent { return none }
  Verdict { soft: @puzzle.soft_struts(), missed: @missed(), snap: @snap() }
}

// What the readings had shown. `cleared_by` has, for each spare, the position of the first note
// that cleared its strut. There's a `next_test` if several suspects still fitted.
pub data Review { cleared_by: List<Int?>, suspects: List<Int>, next_test: Setup? }

pub fn Round.review(self) -> Review? {
  claim (result is none) == not @is_cart_sent
  claim if result is some(review) {
    review.suspects == @suspects()
      and review.next_test == (if @suspects().size > 1 { some(@next_hint()) } else { none })
      and review.cleared_by == @replaced.map(strut => @first_to_clear(strut))
  }

  if not @is_cart_sent { return none }
  suspects = @suspects()
  Review {
    cleared_by: @replaced.map(strut => @first_to_clear(strut)),
    suspects,
    next_test: if suspects.size > 1 { @next_hint() } else { none },
  }
}

// No suspect that fits the first `count` notes has this strut.
spec fn Round.had_cleared(self, strut: Int, count: Int) -> Bool {
  every suspect in @suspects_after(count) { not @puzzle.survey.suspects[suspect].struts.has(strut) }
}

fn Round.first_to_clear(self, strut: Int) -> Int? {
  claim if result is some(index) { @had_cleared(strut, index + 1) }
  claim every index in 0..(result else @notes.size) { not @had_cleared(strut, index + 1) }

  // A spare that was needed is never called wasted.
  claim if @puzzle.soft_struts().has(strut) { result is none }

  for index in 0..@notes.size {
    standing = deduction.standing_of(@puzzle.survey.value, @suspects_after(index + 1), strut)
    if standing == :cleared { return index }
  }

  none
}

pub type Star = crossed | within_par | unaided

pub fn Round.stars(self) -> List<Star> {
  claim result.has(:crossed)
    == (@is_cart_sent and every strut in @puzzle.soft_struts() { @replaced.has(strut) })
  claim result.has(:within_par)
    == (result.has(:crossed) and @notes.size <= @puzzle.survey.bridge.par)
  claim result.has(:unaided) == (result.has(:crossed) and not @was_helped)

  // The page saves how many there are, so none may be listed twice.
  claim result.size == Star.all.count(star => result.has(star))

  if not @is_cart_sent or not @missed().is_empty() { return [] }
  var stars: List<Star> = [:crossed]
  if @notes.size <= @puzzle.survey.bridge.par { stars.push(:within_par) }
  if not @was_helped { stars.push(:unaided) }
  stars
}

pub fn Round.has_medal(self) -> Bool {
  spec survey = @puzzle.survey.value
  claim result
    == (@is_cart_sent and @way == :solo and every suspect in 0..survey.suspects.size {
      (any note in @notes {
        are_apart(survey.expected(suspect, note.setup), note.reading)
      }) or every strut in survey.suspects[suspect].struts { @replaced.has(strut) }
    })

  // No medal goes to a bridge that falls, or to a player who had a hint.
  claim if result { @stars().has(:crossed) and not @was_helped }

  @is_cart_sent and @way == :solo and @suspects().all(suspect => {
    @puzzle.survey.suspects[suspect].struts.all(strut => @replaced.has(strut))
  })
}

// A medal is never luck. The same spares would have got the cart across with any other faults that
// gave the same notebook.
pub proof fn a_medal_leaves_no_doubt(won: Round, other: Round) {
  require identical(won.puzzle.survey, other.puzzle.survey) and won.notes == other.notes
  require won.has_medal()
  claim every strut in other.puzzle.soft_struts() { won.replaced.has(strut) }
}
