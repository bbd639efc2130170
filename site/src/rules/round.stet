// One attempt at a puzzle: the readings that were taken, and the struts that were replaced.
import json { Json }
import ./crossing { Snap }
import ./deduction { Standing }
import ./gauges { Gauge, Reading, Setup, are_apart, gives_figure, repeats }
import ./puzzle { Puzzle }
import ./survey { Survey, is_available }
import ./theory { Theory }

pub data Note { setup: Setup, reading: Reading }

// In a guided round the page works out the suspects, and in a solo one the player does.
pub table Way | title: Str {
  guided      | "Guided"
  solo        | "Solo"
}

Way is Json

// Why a reading can't be taken.
pub type Obstacle = cart_was_sent | no_coins | already_read | no_readings_left

pub type Round {
  pub readonly puzzle: Puzzle,
  pub readonly way: Way,
  pub readonly notes: List<Note>,
  pub readonly theories: List<Theory>,
  pub readonly replaced: List<Int>,
  pub readonly was_helped: Bool,
  pub readonly is_cart_sent: Bool,
}
  // A note can lend one of its figures to another test only because both were really worked out.
  claim every note in @notes { @puzzle.reading(note.setup) returns _ }
  claim every note in @notes { note.reading == @puzzle.reading(note.setup) }
  claim @notes.size <= @puzzle.survey.bridge.readings_allowed()
  // No reading is ever wasted on an empty bridge, and each gives a figure that's new.
  claim every note in @notes { note.setup.coins.hung() > 0 }
  claim every later in 0..@notes.size {
    any gauge: Gauge {
      every earlier in 0..later {
        not gives_figure(@notes[earlier].setup, @notes[later].setup, gauge)
      }
    }
  }
  claim could_be_fitted(@puzzle.survey.value, @replaced)
  claim @way == :guided or not @was_helped
  claim every method { stays_guided(old self, self) }
  claim could_be_named(@puzzle.survey.value, @theories)
  // No theory is lost or given back.
  claim every method except [catch_up] { @theories.starts_with(old @theories) }

// There aren't too many, each suits the bridge, and none is there twice.
pub spec fn could_be_named(survey: Survey, theories: [Theory]) -> Bool {
  theories.size <= survey.bridge.theories_allowed() and every i, theory in theories {
    theory.suits(survey) and every earlier in 0..i { theories[earlier] != theory }
  }
}

// A round that's guided once it has a reading or a hint is guided for good.
pub spec fn stays_guided(before: Round, after: Round) -> Bool {
  if before.way == :guided and (before.notes.size > 0 or before.was_helped) {
    after.way == :guided and (after.notes.size > 0 or after.was_helped)
  }
}

// What the player has done in a round. It has no figures, since the puzzle gives them again.
pub data SavedRound {
  tried: List<Setup>,
  replaced: List<Int>,
  was_helped: Bool,
  is_cart_sent: Bool,
  way: Way = :guided,
  theories: List<Theory> = [],
}

SavedRound is Json

pub fn Round.new(take puzzle: Puzzle) -> Round {
  claim identical(result.puzzle, puzzle) and result.notes.is_empty() and result.replaced.is_empty()
  claim not result.was_helped and not result.is_cart_sent and result.way == :guided
  claim result.theories.is_empty()

  Round {
    puzzle,
    way: :guided,
    notes: [],
    theories: [],
    replaced: [],
    was_helped: false,
    is_cart_sent: false,
  }
}

pub fn Round.saved(self) -> SavedRound {
  SavedRound {
    tried: @tried(),
    replaced: @replaced,
    was_helped: @was_helped,
    is_cart_sent: @is_cart_sent,
    way: @way,
    theories: @theories,
  }
}

// Each test was one that could be set up and was worth a reading, and there weren't too many. The
// spares and the theories keep to their own rules, and a solo round has had no hint.
pub spec fn could_be_played(survey: Survey, saved: SavedRound) -> Bool {
  tried = saved.tried
  tried.size <= survey.bridge.readings_allowed()
    and could_be_fitted(survey, saved.replaced)
    and (saved.way == :guided or not saved.was_helped)
    and could_be_named(survey, saved.theories)
    and every i, setup in tried {
      is_available(survey.truss, setup) and setup.coins.hung() > 0 and any gauge: Gauge {
        every earlier in 0..i { not gives_figure(tried[earlier], setup, gauge) }
      }
    }
}

// Plays a saved round through again. Returns none if the rules refuse any of it.
pub fn Round.resume(puzzle: Puzzle, saved: SavedRound) -> Round? {
  claim if result is some(round) { identical(round.puzzle, puzzle) and round.saved() == saved }
  claim (result is not none) == could_be_played(puzzle.survey.value, saved)

  if saved.way == :solo and saved.was_helped { return none }
  var round = Round(puzzle)
  for count, setup in saved.tried {
    invariant round.notes.size == count and not round.is_cart_sent and round.replaced.is_empty()
    invariant every i, note in round.notes { note.setup == saved.tried[i] }
    invariant every note in round.notes { is_available(puzzle.survey.truss, note.setup) }

    if not puzzle.survey.allows(setup) or round.obstacle_to(setup) is not none { return none }
    round.take_reading(setup)
  }

  spec notes = round.notes
  for count, strut in saved.replaced {
    invariant round.replaced == saved.replaced[..count]
      and round.notes == notes
      and not round.is_cart_sent

    is_bare = 0 <= strut < puzzle.survey.truss.struts.size and not round.replaced.has(strut)
    if not is_bare or not round.toggle_spare(strut) { return none }
  }

  for count, theory in saved.theories {
    invariant round.theories == saved.theories[..count]

    if not round.has_room_for(theory) { return none }
    round.theories.push(theory)
  }

  Round { ..round, way: saved.way, was_helped: saved.was_helped, is_cart_sent: saved.is_cart_sent }
}

pub fn Round.readings_left(self) -> Int { @puzzle.survey.bridge.readings_allowed() - @notes.size }
pub fn Round.spares_left(self) -> Int { @puzzle.survey.bridge.most - @replaced.size }

pub fn Round.theories_left(self) -> Int {
  @puzzle.survey.bridge.theories_allowed() - @theories.size
}

pub fn Round.is_way_free(self) -> Bool {
  claim result == (@notes.size == 0 and not @was_helped and not @is_cart_sent)

  @notes.is_empty() and not @was_helped and not @is_cart_sent
}

// Does nothing once the way is no longer free.
pub fn Round.pick_way(edit self, way: Way) {
  claim identical(self, Round { ..old self, way: old (if @is_way_free() { way } else { @way }) })

  if @is_way_free() { @way = way }
}

pub fn Round.turn_guided(edit self) {
  claim identical(self, Round { ..old self, way: old (if @is_cart_sent { @way } else { :guided }) })

  if not @is_cart_sent { @way = :guided }
}

fn Round.has_room_for(self, theory: Theory) -> Bool {
  @theories_left() > 0 and theory.suits(@puzzle.survey.value) and not @theories.has(theory)
}

pub spec fn Round.can_name(self, theory: Theory) -> Bool {
  @way == :solo
    and not @is_cart_sent
    and theory.suits(@puzzle.survey.value)
    and not @theories.has(theory)
    and @theories.size < @puzzle.survey.bridge.theories_allowed()
}

pub fn Round.name_theory(edit self, theory: Theory) {
  claim @theories == old (if @can_name(theory) { @theories + [theory] } else { @theories })
  claim identical(self, Round { ..old self, theories: @theories })

  if @way == :solo and not @is_cart_sent and @has_room_for(theory) { @theories.push(theory) }
}

// The position of the first note that the theory is more than a mark from, or none if it fits.
pub fn Round.first_miss(self, theory: Theory) -> Int? {
  spec survey = @puzzle.survey.value
  claim every note in @notes[..result else @notes.size] {
    not are_apart(theory.expected(survey, note.setup), note.reading)
  }

  claim if result is some(index) {
    are_apart(theory.expected(survey, @notes[index].setup), @notes[index].reading)
  }

  // The player is never talked out of the truth.
  claim if theory.struts == @puzzle.soft_struts() { result is none }

  @notes.find_where(note => {
    are_apart(theory.expected(@puzzle.survey.value, note.setup), note.reading)
  })
}

// Both of the test's figures are in the notebook, though perhaps not in the same note.
pub spec fn Round.has_read(self, setup: Setup) -> Bool {
  every gauge: Gauge {
    any note in @notes { gives_figure(note.setup, setup, gauge) }
  }
}

fn Round.tried(self) -> List<Setup> { @notes.map(note => note.setup) }

// The position of the note that was made of this test, perhaps with the gauges changed over.
pub fn Round.note_of(self, setup: Setup) -> Int? {
  claim (result is not none) == any note in @notes { repeats(note.setup, setup) }
  claim if result is some(index) { repeats(@notes[index].setup, setup) }

  @notes.find_where(note => note.setup.is_same_test(setup))
}

// What the gauges show, once they've been read. With no coins on, looking is free.
pub fn Round.known_reading(self, setup: Setup) -> Reading? {
  claim (result is not none) == (setup.coins.hung() == 0 or @has_read(setup))
  claim if @puzzle.reading(setup) returns real { result is none or result == real }

  if setup.coins.hung() == 0 { return Reading { first: 0, second: 0 } }
  Reading { first: try @known_figure(setup, :first), second: try @known_figure(setup, :second) }
}

fn Round.known_figure(self, setup: Setup, gauge: Gauge) -> Int? {
  claim if @puzzle.reading(setup) returns real { result is none or result == real.on(gauge) }

  joint = setup.gauges.joint_of(gauge)
  note = try @notes.first_where(note => note.setup.measures(setup.coins, joint))
  if note.setup.gauges.first == joint { note.reading.first } else { note.reading.second }
}

pub spec fn Round.can_read(self, setup: Setup) -> Bool {
  setup.coins.hung() > 0
    and not @has_read(setup)
    and @notes.size < @puzzle.survey.bridge.readings_allowed()
    and not @is_cart_sent
}

pub fn Round.obstacle_to(self, setup: Setup) -> Obstacle? {
  claim (result is none) == @can_read(setup)

  if @is_cart_sent { return :cart_was_sent }
  if setup.is_covered_by(@tried()) { return :already_read }
  if @readings_left() == 0 { return :no_readings_left }
  if setup.coins.hung() == 0 { return :no_coins }
  none
}

pub fn Round.take_reading(edit self, setup: Setup) {
  claim if old @can_read(setup) {
    @notes == old @notes + [Note { setup, reading: @puzzle.reading(setup) }]
  } else {
    identical(self, old self)
  }

  claim identical(self, Round { ..old self, notes: @notes })

  if @obstacle_to(setup) is none { @notes.push(Note { setup, reading: @puzzle.reading(setup) }) }
}

// A way that's still free gives way to the other tab's. Of two that aren't, guided wins.
pub spec fn shared_way(ours: Round, theirs: Round) -> Way {
  if ours.is_way_free() { return theirs.way }
  if ours.way == :solo and (theirs.way == :solo or theirs.is_way_free()) { :solo } else { :guided }
}

// The kept theories all stay, and so do ours while there's room. None is made up.
pub spec fn shares_theories(ours: Round, kept: Round, after: Round) -> Bool {
  after.theories.starts_with(kept.theories)
    and (every theory in ours.theories { after.theories.has(theory) or after.theories_left() == 0 })
    and every theory in after.theories { ours.theories.has(theory) or kept.theories.has(theory) }
}

// Takes in the way, the readings, the hint and the theories of another tab's round. Two rounds only
// part ways if a move couldn't be saved.
pub fn Round.catch_up(edit self, other: Round) {
  proved require identical(other.puzzle, @puzzle)
  claim identical(self, Round {
    ..old self,
    way: @way,
    notes: @notes,
    theories: @theories,
    was_helped: @was_helped,
  })

  claim shares_theories(old self, other, self)
  claim @way == shared_way(old self, other)
  claim @was_helped == (old @was_helped or other.was_helped)
  claim @notes.starts_with(old @notes)
  claim every note in @notes { (old @notes).has(note) or other.tried().has(note.setup) }
  claim every note in other.notes { not @can_read(note.setup) }

  if @is_way_free() or (other.way == :guided and not other.is_way_free()) { @way = other.way }
  for theory in replace(edit @theories, other.theories) {
    if @has_room_for(theory) { @theories.push(theory) }
  }

  for count, note in other.notes {
    invariant every earlier in other.notes[..count] { not @can_read(earlier.setup) }

    @take_reading(note.setup)
  }

  if other.was_helped { @was_helped = true }
}

// The suspects that fit the first `count` notes.
internal fn Round.suspects_after(self, count: Int) -> List<Int> {
  require 0 <= count <= @notes.size

  // The notebook never crosses off the truth.
  claim result.has(@puzzle.culprit)
  claim every suspect in 0..@puzzle.survey.suspects.size {
    result.has(suspect) == every note in @notes[..count] {
      not are_apart(@puzzle.survey.expected(suspect, note.setup), note.reading)
    }
  }

  survey = @puzzle.survey.value
  prove survey.all_suspects()[@puzzle.culprit] == @puzzle.culprit
  survey.all_suspects().filter(suspect => {
    @notes[..count].all(note => deduction.fits(survey, suspect, note.setup, note.reading))
  })
}

internal fn Round.suspects(self) -> List<Int> {
  // No reading is left out.
  claim every suspect in 0..@puzzle.survey.suspects.size {
    result.has(suspect) == every note in @notes {
      not are_apart(@puzzle.survey.expected(suspect, note.setup), note.reading)
    }
  }

  @suspects_after(@notes.size)
}

internal fn Round.standing_of(self, strut: Int) -> Standing {
  // The player is never told that a soft strut is sound, or that a sound one is soft.
  claim if result == :cleared { not @puzzle.soft_struts().has(strut) }
  claim if result == :guilty { @puzzle.soft_struts().has(strut) }

  // Nor is anything held back that the readings have settled.
  spec blamed = @puzzle.survey.suspects
  claim (result == :cleared)
    == every suspect in @suspects() { not blamed[suspect].struts.has(strut) }
  claim (result == :guilty) == every suspect in @suspects() { blamed[suspect].struts.has(strut) }

  deduction.standing_of(@puzzle.survey.value, @suspects(), strut)
}

// What the page works out for the player. `suspects_after[n]` has those that fit the first n notes,
// and `standings` has one for each strut.
pub data Guidance { suspects_after: List<List<Int>>, standings: List<Standing> }

pub fn Guidance.suspects(self) -> List<Int> { @suspects_after[@suspects_after.size - 1] }

// Until the cart is sent, this is the only way for a view to learn what the readings show.
pub fn Round.guidance(self) -> Guidance? {
  claim (result is none) == (@way == :solo)
  claim if result is some(found) {
    found.suspects_after.size == @notes.size + 1
      and found.suspects() == @suspects()
      and (every count, suspects in found.suspects_after { suspects == @suspects_after(count) })
      and found.standings.size == @puzzle.survey.truss.struts.size
      and every strut, standing in found.standings { standing == @standing_of(strut) }
  }

  if @way == :solo { return none }
  Guidance {
    suspects_after: List.filled_by(@notes.size + 1, count => @suspects_after(count)),
    standings: List.filled_by(@puzzle.survey.truss.struts.size, strut => @standing_of(strut)),
  }
}

// Suggests a test, at the cost of a star.
internal fn Round.ask_for_hint(edit self) -> Setup {
  require @way == :guided
  claim identical(self, Round { ..old self, was_helped: old (@was_helped or not @is_cart_sent) })
  claim result == old @next_hint() and not @has_read(result)

  hint = @next_hint()
  if not @is_cart_sent { @was_helped = true }
  hint
}

fn Round.next_hint(self) -> Setup {
  deduction.best_trial(@puzzle.survey.value, @suspects(), @tried())
}

// Fits a spare in place of the strut, or takes back one that's there. Returns false if there's no
// spare to fit, or it's too late.
pub fn Round.toggle_spare(edit self, strut: Int) -> Bool {
  require 0 <= strut < @puzzle.survey.truss.struts.size
  spec has_spare = old (@replaced.size < @puzzle.survey.bridge.most)
  claim result == (not old @is_cart_sent and (old @replaced.has(strut) or has_spare))
  claim every other: Int {
    @replaced.has(other) == (old @replaced.has(other) != (result and other == strut))
  }

  claim identical(self, Round { ..old self, replaced: @replaced })

  if @is_cart_sent { return false }
  if @replaced.has(strut) {
    @replaced.retain(other => other != strut)
    return true
  }

  if @spares_left() == 0 { return false }
  @replaced.push(strut)
  true
}

// There aren't too many spares, and each is in a strut of its own.
pub spec fn could_be_fitted(survey: Survey, struts: [Int]) -> Bool {
  struts.size <= survey.bridge.most and every i, strut in struts {
    0 <= strut < survey.truss.struts.size and every earlier in 0..i { struts[earlier] != strut }
  }
}

pub spec fn is_same_but_for_spares(before: Round, after: Round) -> Bool {
  identical(after.puzzle, before.puzzle)
    and after.notes == before.notes
    and after.saved() == SavedRound { ..before.saved(), replaced: after.replaced }
}

// Puts the spares back where they once were.
internal fn Round.refit_spares(edit self, take struts: List<Int>) {
  proved require could_be_fitted(@puzzle.survey.value, struts) and not @is_cart_sent
  claim identical(self, Round { ..old self, replaced: struts })

  @replaced = struts
}

pub fn Round.send_cart(edit self) {
  claim identical(self, Round { ..old self, is_cart_sent: true })

  @is_cart_sent = true
}

// The soft struts that are still in the bridge once the spares are in.
fn Round.missed(self) -> List<Int> {
  claim every strut: Int {
    result.has(strut) == (@puzzle.soft_struts().has(strut) and not @replaced.has(strut))
  }

  @puzzle.soft_struts().filter(strut => not @replaced.has(strut))
}

// Returns none if the cart would get across.
fn Round.snap(self) -> Snap? {
  claim (result is none) == every strut in @puzzle.soft_struts() { @replaced.has(strut) }
  claim if result is some(snap) {
    @puzzle.soft_struts().has(snap.strut) and not @replaced.has(snap.strut)
  }

  crossing.first_snap(@puzzle.survey.truss, @missed())
}

// What the cart finds out.
pub data Verdict { soft: List<Int>, missed: List<Int>, snap: Snap? }

// This is the only way for a view to learn the faults.
pub fn Round.verdict(self) -> Verdict? {
  claim (result is none) == not @is_cart_sent
  claim if result is some(verdict) {
    verdict.soft == @puzzle.soft_struts()
      and verdict.missed == @missed()
      and verdict.snap == @snap()
  }

  if not @is_cart_sent { return none }
  Verdict { soft: @puzzle.soft_struts(), missed: @missed(), snap: @snap() }
}

// What the readings had shown. `cleared_by` has, for each spare, the position of the first note
// that cleared its strut. There's a `next_test` if several suspects still fitted.
pub data Review { cleared_by: List<Int?>, suspects: List<Int>, next_test: Setup? }

pub fn Round.review(self) -> Review? {
  claim (result is none) == not @is_cart_sent
  claim if result is some(review) {
    review.suspects == @suspects()
      and review.next_test == (if @suspects().size > 1 { some(@next_hint()) } else { none })
      and review.cleared_by == @replaced.map(strut => @first_to_clear(strut))
  }

  if not @is_cart_sent { return none }
  suspects = @suspects()
  Review {
    cleared_by: @replaced.map(strut => @first_to_clear(strut)),
    suspects,
    next_test: if suspects.size > 1 { @next_hint() } else { none },
  }
}

// No suspect that fits the first `count` notes has this strut.
spec fn Round.had_cleared(self, strut: Int, count: Int) -> Bool {
  every suspect in @suspects_after(count) { not @puzzle.survey.suspects[suspect].struts.has(strut) }
}

fn Round.first_to_clear(self, strut: Int) -> Int? {
  claim if result is some(index) { @had_cleared(strut, index + 1) }
  claim every index in 0..(result else @notes.size) { not @had_cleared(strut, index + 1) }

  // A spare that was needed is never called wasted.
  claim if @puzzle.soft_struts().has(strut) { result is none }

  for index in 0..@notes.size {
    standing = deduction.standing_of(@puzzle.survey.value, @suspects_after(index + 1), strut)
    if standing == :cleared { return index }
  }

  none
}

pub type Star = crossed | within_par | unaided

pub fn Round.stars(self) -> List<Star> {
  claim result.has(:crossed)
    == (@is_cart_sent and every strut in @puzzle.soft_struts() { @replaced.has(strut) })
  claim result.has(:within_par)
    == (result.has(:crossed) and @notes.size <= @puzzle.survey.bridge.par)
  claim result.has(:unaided) == (result.has(:crossed) and not @was_helped)

  // The page saves how many there are, so none may be listed twice.
  claim result.size == Star.all.count(star => result.has(star))

  if not @is_cart_sent or not @missed().is_empty() { return [] }
  var stars: List<Star> = [:crossed]
  if @notes.size <= @puzzle.survey.bridge.par { stars.push(:within_par) }
  if not @was_helped { stars.push(:unaided) }
  stars
}

pub fn Round.has_medal(self) -> Bool {
  spec survey = @puzzle.survey.value
  claim result
    == (@is_cart_sent and @way == :solo and every suspect in 0..survey.suspects.size {
      (any note in @notes {
        are_apart(survey.expected(suspect, note.setup), note.reading)
      }) or every strut in survey.suspects[suspect].struts { @replaced.has(strut) }
    })

  // No medal goes to a bridge that falls, or to a player who had a hint.
  claim if result { @stars().has(:crossed) and not @was_helped }

  @is_cart_sent and @way == :solo and @suspects().all(suspect => {
    @puzzle.survey.suspects[suspect].struts.all(strut => @replaced.has(strut))
  })
}

// A medal is never luck. The same spares would have got the cart across with any other faults that
// gave the same notebook.
pub proof fn a_medal_leaves_no_doubt(won: Round, other: Round) {
  require identical(won.puzzle.survey, other.puzzle.survey) and won.notes == other.notes
  require won.has_medal()
  claim every strut in other.puzzle.soft_struts() { won.replaced.has(strut) }
}

// Two rounds that have read the same figures tell the player the same things, whichever struts are
// soft in each.
pub proof fn only_readings_tell(
  a: Round,
  b: Round,
  setup: Setup,
  strut: Int,
  count: Int,
  theory: Theory,
) {
  require identical(a.puzzle.survey, b.puzzle.survey) and a.notes == b.notes
  require not a.is_cart_sent and not b.is_cart_sent and 0 <= count <= a.notes.size
  claim a.known_reading(setup) == b.known_reading(setup)
  claim a.obstacle_to(setup) == b.obstacle_to(setup)
  claim a.suspects_after(count) == b.suspects_after(count)
  claim a.standing_of(strut) == b.standing_of(strut)
  claim a.next_hint() == b.next_hint()
  claim a.stars() == b.stars()
  claim a.first_miss(theory) == b.first_miss(theory)
}
