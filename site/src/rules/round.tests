import ./bridges { Bridge }
import ./coins { Coins }
import ./gauges { Gauges }
import ./survey { Survey }

const strut_bc = 6

fn footbridge_round() -> Round {
  Round(Puzzle.if_fair(Frozen.of(Survey(:footbridge)), strut_bc) else panic("BC is fair"))
}

fn purse_on(joint: Int) -> Setup {
  Setup { coins: Coins.all_on(joint, 7), gauges: Gauges { first: 2, second: 4 } }
}

test "a reading is noted once, and there are only four" {
  var round = footbridge_round()
  expect round.obstacle_to(Setup { ..purse_on(2), coins: Coins(7) }) == :no_coins
  round.take_reading(purse_on(2))
  round.take_reading(purse_on(2))
  expect round.notes.map(note => note.reading) == [Reading { first: 36, second: 23 }]
  expect round.obstacle_to(purse_on(2)) == :already_read

  for joint in [1, 3, 4, 5] { round.take_reading(purse_on(joint)) }
  expect round.notes.size == 4 and round.obstacle_to(purse_on(5)) == :no_readings_left
}

test "changing the gauges over is the same test, with its two figures changed over" {
  var round = footbridge_round()
  swapped = Setup { ..purse_on(2), gauges: Gauges { first: 4, second: 2 } }
  expect round.known_reading(swapped) is none

  round.take_reading(purse_on(2))
  expect round.obstacle_to(swapped) == :already_read
  expect round.known_reading(swapped) == Reading { first: 23, second: 36 }
  round.take_reading(swapped)
  expect round.notes.size == 1
}

test "the stars are for crossing, for keeping to par, and for taking no hint" {
  (readings, is_helped, strut) = (each(2, 3), each(false, true), each(strut_bc, 0))
  var round = footbridge_round()
  for joint in 1..=readings { round.take_reading(purse_on(joint)) }
  if is_helped { _ = round.ask_for_hint() }
  expect round.toggle_spare(strut) and round.stars().is_empty()

  round.send_cart()
  expect round.stars().has(:crossed) == (strut == strut_bc)
  expect round.stars().has(:within_par) == (strut == strut_bc and readings == 2)
  expect round.stars().has(:unaided) == (strut == strut_bc and not is_helped)
}

// Takes up to `count` different readings, with no hint.
fn take_readings(edit round: Round, count: Int) {
  for setup in copy round.puzzle.survey.trials[..count] { round.take_reading(setup) }
}

test "there are four readings, or five on the viaduct" (bridge: Bridge) {
  var round = Round(Puzzle.deal(Frozen.of(Survey(bridge)), 0))
  take_readings(edit round, 7)
  expect round.notes.size == if bridge == :viaduct { 5 } else { 4 }
  expect round.readings_left() == 0
}

test "par is two readings, or three on the viaduct" (bridge: Bridge) {
  puzzle = Puzzle.deal(Frozen.of(Survey(bridge)), 0)
  for readings in 0..=4 {
    var round = Round(puzzle)
    take_readings(edit round, readings)
    for strut in puzzle.soft_struts() { expect round.toggle_spare(strut) }
    round.send_cart()
    expect round.stars().has(:within_par) == (readings <= if bridge == :viaduct { 3 } else { 2 })
  }
}

test "once the cart is sent, nothing changes the round or its stars" {
  var round = footbridge_round()
  expect round.toggle_spare(strut_bc)
  round.send_cart()

  expect round.obstacle_to(purse_on(2)) == :cart_was_sent
  round.take_reading(purse_on(2))
  _ = round.ask_for_hint()
  expect not round.toggle_spare(strut_bc)
  expect round.notes.is_empty() and round.stars() == [:crossed, :within_par, :unaided]
}

test "following the hints finds the faults within par" (bridge: Bridge) {
  survey = Frozen.of(Survey(bridge))
  for seed in 0..10 {
    var round = Round(Puzzle.deal(survey, seed))
    while round.suspects().size > 1 and round.notes.size < bridge.par {
      hint = round.ask_for_hint()
      round.take_reading(hint)
    }

    expect round.suspects() == [round.puzzle.culprit]
  }
}

// The dealer has its own copy of the loop that a player goes through, so try it on every suspect.
test "the dealer says that a fair fault is found within par just when the hints do find it" {
  set_time_limit(120s)
  survey = Frozen.of(Survey(each(Bridge.all)))
  for culprit in survey.all_suspects() {
    var round = Round(Puzzle.if_fair(survey, culprit) else continue)
    for _ in 0..survey.bridge.par {
      hint = round.ask_for_hint()
      round.take_reading(hint)
    }

    expect deduction.is_found_within_par(survey.value, culprit) == (round.suspects() == [culprit])
  }
}

test "a hint is never a test that has been read, even with the gauges changed over" (
  bridge: Bridge,
  seed: u8,
) {
  var round = Round(Puzzle.deal(Frozen.of(Survey(bridge)), seed))
  while round.readings_left() > 0 {
    hint = round.ask_for_hint()
    swapped = Setup { ..hint, gauges: hint.gauges.moved(:first, hint.gauges.second) }
    expect round.note_of(hint) is none and round.note_of(swapped) is none
    round.take_reading(if round.notes.size % 2 == 0 { hint } else { swapped })
  }
}

test "the way is free until a reading, a hint or the cart, and then can only turn guided" {
  (way, move) = (each(Way.all), each("reading", "hint", "cart"))
  if way == :solo and move == "hint" { return }
  var round = footbridge_round()
  for picked in [Way.solo, :guided, way] {
    round.pick_way(picked)
    expect round.way == picked and (round.guidance() is none) == (picked == :solo)
  }

  match move {
    "reading" => round.take_reading(purse_on(2))
    "hint" => _ = round.ask_for_hint()
    else => round.send_cart()
  }

  for picked in Way.all { round.pick_way(picked) }
  expect round.way == way
  round.turn_guided()
  round.pick_way(:solo)
  expect round.way == if move == "cart" { way } else { :guided }
}

fn round_of(way: Way, has_reading: Bool) -> Round {
  var round = footbridge_round()
  round.pick_way(way)
  if has_reading { round.take_reading(purse_on(2)) }
  round
}

test "a free way follows the other tab's, and after a reading, guided wins over solo" {
  (way, has_reading, other_way, other_has_reading, shared) = each(
    (Way.guided, false, Way.solo, false, Way.solo),
    (Way.solo, false, Way.guided, false, Way.guided),
    (Way.guided, false, Way.solo, true, Way.solo),
    (Way.solo, false, Way.guided, true, Way.guided),
    (Way.guided, true, Way.solo, false, Way.guided),
    (Way.solo, true, Way.guided, false, Way.solo),
    (Way.guided, true, Way.solo, true, Way.guided),
    (Way.solo, true, Way.guided, true, Way.guided),
  )

  var round = round_of(way, has_reading)
  round.catch_up(round_of(other_way, other_has_reading))
  expect round.way == shared
}

test "there are three theories of one strut, or six of one or two on the last two bridges" {
  bridge = each(Bridge.all)
  var round = Round(Puzzle.deal(Frozen.of(Survey(bridge)), 0))
  round.name_theory(Theory(9, 9))
  expect round.theories.is_empty()

  round.pick_way(:solo)
  for (one, other) in [(1, 0), (0, 1), (2, 2), (2, 2), (3, 3), (4, 4), (5, 5), (6, 6), (7, 7)] {
    round.name_theory(Theory(one, other))
  }

  named = round.theories.map(theory => theory.struts.map(strut => "{strut}").join("+")).join(" ")
  expect named == if bridge is :fish_belly | :viaduct { "0+1 2 3 4 5 6" } else { "2 3 4" }
  expect round.notes.is_empty() and round.is_way_free()
}

test "a theory misses the reading that would have crossed its suspect off" (
  bridge: Bridge,
  seed: u8,
  picks: [u8; 3],
) {
  survey = Frozen.of(Survey(bridge))
  var round = Round(Puzzle.deal(survey, seed))
  for pick in picks {
    round.take_reading(survey.trials[Int(pick) % survey.trials.size])
  }

  left = List.filled_by(round.notes.size, index => round.suspects_after(index + 1))
  for i, suspect in survey.suspects {
    expect round.first_miss(Theory { struts: suspect.struts })
      == left.find_where(fit => not fit.has(i))
  }
}

test "a theory that couldn't be saved joins the kept ones, if there's room" {
  (kept, shared) = each(("1", "1 0"), ("0 1", "0 1"), ("1 2 3", "1 2 3"))
  var ours = round_of(:solo, false), theirs = round_of(:solo, false)
  ours.name_theory(Theory(0, 0))
  for strut in kept.words().list().filter_map(word => word.to_int()) {
    theirs.name_theory(Theory(strut, strut))
  }

  ours.catch_up(theirs)
  expect ours.theories.map(theory => "{theory.struts[0]}").join(" ") == shared
}

test "only a round that was solo to the end gets the medal, and only if it left no doubt" {
  (way, turns_guided, is_settled) = (each(Way.all), each(false, true), each(false, true))
  var round = round_of(way, true)
  if is_settled {
    round.take_reading(Setup { ..purse_on(2), gauges: Gauges { first: 1, second: 4 } })
  }

  if turns_guided { round.turn_guided() }
  round.pick_way(:solo)
  expect round.toggle_spare(strut_bc) and not round.has_medal()

  round.send_cart()
  expect round.stars().size == 3
  expect round.has_medal() == (way == :solo and not turns_guided and is_settled)
}
