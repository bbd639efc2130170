import json
import ./bridges { Bridge }
import ./survey { Survey }

// The footbridge's joints are A to G, and A and G are its supports.
fn footbridge_game() -> Game { Game(Puzzle.deal(Frozen.of(Survey(:footbridge)), 3)) }

test "a support, or a joint that isn't there, takes no coin and no gauge" {
  joint = each(0, 6, -1, 7)
  var game = footbridge_game()
  game.hang_coin(2)
  before = copy game.setup

  game.hang_coin(joint)
  game.lift_coin(joint)
  game.move_gauge(:first, joint)
  for piece in [Piece.stack(2), :gauge(:second)] {
    game.pick_up(piece)
    game.drag_to(joint)
    game.let_go()
  }

  game.pick_up(:stack(joint))
  game.drag_to(3)
  expect game.setup == before and game.grip is none
}

test "a coin that's hung during a drag ends the drag, and stays" {
  var game = footbridge_game()
  game.hang_coin(2)
  game.pick_up(:stack(2))
  game.drag_to(3)
  game.hang_coin(1)
  game.drag_to(4)
  game.put_back()
  expect game.setup.coins.stacks == [0, 1, 0, 1, 0, 0, 0]
}

// The proof covers only moves that return, and this shows that they do.
test "a player can set up each of the game's own trials, one after another" {
  var game = Game(Puzzle.deal(Frozen.of(Survey(each(Bridge.all))), 0))
  for trial in copy game.round.puzzle.survey.trials {
    game = after_setting_up(game, trial)
    expect game.setup == trial
  }
}

type Deed =
  | hang(u8)
  | lift(u8)
  | gauge(Gauge, u8)
  | pick_up(u8)
  | drag_to(u8)
  | let_go
  | read
  | hint
  | spare(u8)
  | pick(Way)
  | turn_guided
  | pencil(u8, Mark?)
  | name(u8, u8)
  | send_cart
  | lift_all
  | pick_up_gauge(Gauge)
  | put_back
  | set_up_again(u8)
  | undo

fn make_move(edit game: Game, move: Deed) {
  match move {
    :hang(joint) => game.hang_coin(joint % 7)
    :lift(joint) => game.lift_coin(joint % 7)
    :gauge(gauge, joint) => game.move_gauge(gauge, joint % 7)
    :pick_up(joint) => game.pick_up(:stack(joint % 7))
    :drag_to(joint) => game.drag_to(joint % 7)
    :let_go => game.let_go()
    :read => game.take_reading()
    :hint => game.take_hint()
    :spare(strut) => _ = game.toggle_spare(strut % 11)
    :pick(way) => game.pick_way(way)
    :name(one, other) =>
      game.name_theory(Theory(one % 12, if other % 4 == 0 { 3 } else { one % 12 }))
    :pencil(strut, mark) => game.pencil(strut % 11, mark)
    :turn_guided => game.turn_guided()
    :send_cart => game.send_cart()
    :lift_all => game.lift_all_coins()
    :pick_up_gauge(gauge) => game.pick_up(:gauge(gauge))
    :put_back => game.put_back()
    :set_up_again(note) => if note % 4 < game.round.notes.size { game.set_up_again(note % 4) }
    :undo => _ = game.undo()
  }
}

fn resume_from(text: Str, puzzle: Puzzle) -> Game? {
  Game.resume(puzzle, try json.try_decode<SavedGame>(text))
}

test "after any move, a game comes back from its text as it was, with its drag called off and nothing to undo" (
  moves: List<Deed>,
) {
  var game = footbridge_game()
  for move in moves {
    make_move(edit game, move)
    resumed = resume_from(json.encode(game.saved()), game.round.puzzle) else panic("it's refused")
    var settled = copy game
    settled.put_back()
    if game.round.is_cart_sent { settled.lift_all_coins() }
    expect resumed == Game { ..settled, steps: [] }
  }
}

fn setup_text(stacks: Str, first: Int = 2, second: Int = 4) -> Text {
  `{"coins":{"stacks":[` + stacks + `]},"gauges":{"first":` + "{first},\"second\":{second}}}"
}

fn game_text(
  tried: [Text],
  replaced: Str = "",
  is_cart_sent: Bool = false,
  setup: Str = "",
) -> Text {
  round = "\"tried\":[{tried.join(",")}],\"replaced\":[{replaced}],\"is_cart_sent\":{is_cart_sent}"
  bench = if setup.is_empty() { setup_text("0,0,0,0,0,0,0") } else { "{setup}" }
  "\{\"round\":\{{round},\"was_helped\":false},\"setup\":{bench}}"
}

test "a saved test that no player could set up is refused, in the notebook or on the bridge" {
  puzzle = footbridge_game().round.puzzle
  fair = setup_text("0,0,6,0,0,0,0")
  expect resume_from(game_text([fair], setup: fair), puzzle) is not none

  most = Int.max_value()
  unfair = [
    setup_text("0,0,6,1,0,0,0"),
    setup_text("0,0,7,-1,0,0,0"),
    setup_text("0,0,{most},{most},3,0,0"),
    setup_text("1,0,0,0,0,0,0"),
    setup_text("0,0,6,0,0,0"),
    setup_text("0,0,6,0,0,0,0,0"),
    setup_text("0,0,6,0,0,0,0", first: 4),
    setup_text("0,0,6,0,0,0,0", first: -1),
    setup_text("0,0,6,0,0,0,0", second: 6),
    setup_text("0,0,6,0,0,0,0", second: 7),
  ]

  for setup in unfair {
    expect resume_from(game_text([setup]), puzzle) is none
    expect resume_from(game_text([fair], setup: setup), puzzle) is none
  }
}

test "a saved round with a move that the rules refuse is refused" {
  puzzle = footbridge_game().round.puzzle
  five = [1, 2, 3, 4, 5].map(count => setup_text("0,0,{count},0,0,0,0"))
  expect resume_from(game_text(five[..4], replaced: "10", is_cart_sent: true), puzzle) is not none

  unfair = [
    game_text(five),
    game_text([five[0], setup_text("0,0,1,0,0,0,0", first: 4, second: 2)]),
    game_text([setup_text("0,0,0,0,0,0,0")]),
    game_text([]).replace(`"was_helped":false`, `"was_helped":true,"way":"solo"`),
    game_text([]).replace(`"round"`, `"marks":[[11,"sound"]],"round"`),
    game_text([], replaced: "5,6"),
    game_text([], replaced: "6,6"),
    game_text([], replaced: "11"),
    game_text([], replaced: "-1"),
    game_text([], is_cart_sent: true, setup: five[0]),
  ]

  for text in unfair { expect resume_from(text, puzzle) is none }
}

test "a round that was saved before there was a choice of ways is guided" {
  text = game_text([setup_text("0,0,6,0,0,0,0")])
  expect resume_from(text, footbridge_game().round.puzzle)?.round.way == :guided
}

test "a solo round gives no hint" {
  var game = footbridge_game()
  game.pick_way(:solo)
  before = copy game
  game.take_hint()
  expect game == before
}

fn with_theories(struts: [Str]) -> Text {
  theories = struts.map(pair => `{"struts":[` + pair + "]}").join(",")
  game_text([]).replace(`"tried"`, "\"theories\":[{theories}],\"tried\"")
}

test "saved theories that couldn't have been named are refused" {
  puzzle = footbridge_game().round.puzzle
  expect resume_from(with_theories(["0", "10", "3"]), puzzle)?.round.theories.size == 3

  unfair: List<List<Str>> = [["0", "1", "2", "3"], ["1", "1"], ["11"], ["-1"], [""], ["1,2"]]
  for struts in unfair { expect resume_from(with_theories(struts), puzzle) is none }

  pairs = Puzzle.deal(Frozen.of(Survey(:fish_belly)), 0)
  stacks = ("0,0,0,0,0,0,0", "0,0,0,0,0,0,0,0,0")
  for (struts, is_fair) in [("1,2", true), ("2,1", false), ("1,1", false), ("1,2,3", false)] {
    text = with_theories([struts]).replace(stacks.0, stacks.1)
    expect (resume_from(text, pairs) is not none) == is_fair
  }
}

type Turn = move(tab: Bool, Deed) | name(tab: Bool, u8) | hear(tab: Bool) | reload(tab: Bool)

// The model is one list, and each tab catches up before it moves, as the page does.
test "however two tabs play and reload, they have the first three theories that were named" (
  steps: List<Turn>,
) {
  var fresh = footbridge_game()
  fresh.pick_way(:solo)
  var tabs = [fresh, fresh], kept = fresh.saved(), named = List<Int>()
  for step in steps {
    match step {
      :hear(is_second) => tabs[Int(is_second)].catch_up(kept)
      :reload(is_second) =>
        tabs[Int(is_second)] = Game.resume(fresh.round.puzzle, kept) else panic("it's refused")
      :move(is_second, move) => if move is not :name(_, _) {
        edit game = tabs[Int(is_second)]
        game.catch_up(kept)
        make_move(edit game, move)
        kept = game.saved()
      }
      :name(is_second, number) => {
        edit game = tabs[Int(is_second)]
        game.catch_up(kept)
        strut = Int(number % 5)
        is_open = kept.round.way == :solo and not kept.round.is_cart_sent
        if is_open and named.size < 3 and not named.has(strut) { named.push(strut) }
        game.name_theory(Theory(strut, strut))
        kept = game.saved()
      }
    }

    expect kept.round.theories.map(theory => theory.struts[0]) == named
  }
}

// All that a player has put on the bridge.
data Look { setup: Setup, replaced: List<Int>, marks: Map<Int, Mark> }

fn look_of(game: Game) -> Look {
  Look { setup: game.setup, replaced: game.round.replaced, marks: game.marks }
}

// A drag is whole here. It passes over some joints, and is then dropped or called off.
type Play = once(Deed) | drag(from: u8, is_gauge: Bool, path: List<u8>, is_dropped: Bool) | undo

fn play_out(edit game: Game, play: Play) {
  match play {
    :once(:pick_up(_) | :pick_up_gauge(_) | :send_cart) => {}
    :once(deed) => make_move(edit game, deed)
    :drag(from, is_gauge, path, is_dropped) => {
      game.pick_up(if is_gauge { :gauge(Gauge.all[from % 2]) } else { :stack(from % 7) })
      for joint in path { game.drag_to(joint % 7) }
      if is_dropped { game.let_go() } else { game.put_back() }
    }
    :undo => _ = game.undo()
  }
}

// The model is a pile of pictures, with one for each move that changed what's on the bridge.
test "Undo goes back through each move that changed something, and gives nothing back" (
  way: Way,
  plays: List<Play>,
) {
  var game = footbridge_game(), earlier = List<Look>()
  game.pick_way(way)
  for play in plays + List.filled(plays.size, Play.undo) {
    before = copy game
    play_out(edit game, play)
    if play is :undo | :once(:undo) {
      expect look_of(game) == (earlier.pop() else look_of(before))
      expect game.round.saved()
        == SavedRound { ..before.round.saved(), replaced: game.round.replaced }
    } else if look_of(game) != look_of(before) {
      earlier.push(look_of(before))
    }

    expect game.can_undo() == not earlier.is_empty()
  }

  expect look_of(game) == look_of(footbridge_game())
}

test "however drags and other moves overlap, Undo gets back to the start" (
  way: Way,
  moves: List<Deed>,
) {
  var game = footbridge_game()
  game.pick_way(way)
  for move in moves.filter(move => move is not :send_cart) { make_move(edit game, move) }
  while game.can_undo() {
    before = look_of(game)
    expect game.undo() is not none and look_of(game) != before
  }

  expect look_of(game) == look_of(footbridge_game())
}

test "a drag that a coin ends is a move of its own, and so is one that Undo ends" {
  var game = footbridge_game()
  game.hang_coin(2)
  for is_ended_by_coin in [true, false] {
    game.pick_up(:stack(2))
    game.drag_to(3)
    if is_ended_by_coin {
      game.hang_coin(1)
      expect game.undo()?.move == :hang(1) and game.setup.coins.stacks == [0, 0, 0, 1, 0, 0, 0]
    }

    expect game.undo()?.move == :drag(:stack(2))
    game.drag_to(4)
    expect game.setup.coins.stacks == [0, 0, 1, 0, 0, 0, 0]
  }
}

test "Undo goes back a thousand moves, and none once the cart is sent" {
  var game = footbridge_game()
  for count in 0..1000 { _ = game.toggle_spare(count % 11) }
  var sent = copy game
  sent.send_cart()
  expect sent.undo() is none and sent.round.replaced == [999 % 11]

  for count in reverse 0..1000 {
    expect game.round.replaced == [count % 11] and game.undo()?.move == :spare(count % 11)
  }

  expect game.undo() is none and game.round.replaced.is_empty()
}
