// Leaving a round and coming back to it, playing it in two tabs, and asking before work is lost.
import random
import test_tabs { BrowserTab, css, open_tab, wait }
import ./helpers {
  WayOut, gauge_joints, hang, leave, measure, name_theories, notebook, open_deal, open_footbridge,
  send_cart, sleep_through, stacks, stars,
}

with test_tabs

test "a reload keeps the notebook, the coins, the gauges and the spare, and asks nothing" {
  tab = open_footbridge()
  measure(tab, "CCCCCC", "C", "E")
  tab.click("Replace BC")
  tab.reload()
  expect notebook(tab) == ["1 6 on C 36 at C (+8) 23 at E (+4) 2"]
  expect tab.is_visible("Still possible: AB, BC.") and tab.is_visible("3 readings left · par is 2")
  expect stacks(tab) == "C6" and gauge_joints(tab) == ["C", "E"]
  expect tab.texts(css("[aria-pressed=true]")) == ["BC"]
  expect tab.browser_messages().is_empty()
}

test "a hint still costs its star after the tab has been closed" {
  first = open_footbridge()
  first.click("Hint")
  first.click("Read the gauges")
  first.close()

  tab = open_footbridge()
  expect notebook(tab) == ["1 6 on C 13 at B (−2) 23 at E (+4) 1"]
  send_cart(tab, ["BC"])
  expect stars(tab, "Footbridge") == "2 stars"
}

test "a reload while the cart rolls shows how the round ended, and gives no second cart" {
  tab = open_footbridge()
  tab.click("Replace AB")
  tab.click("Send the cart")
  wait(500ms)
  tab.reload()
  expect tab.is_visible("The bridge gave way")
  expect tab.is_visible("BC was soft, and it snapped under the cart.")
  expect tab.is_disabled("Send the cart") and tab.is_disabled("Replace BC")
  expect stars(tab, "Footbridge") == "0 stars"

  // The picture goes straight to the wreck, with the two halves of BC lit.
  wait(100ms)
  expect tab.count(css(".lit[data-strut=BC]")) == 2

  tab.click("Play again")
  expect tab.address().starts_with("/?bridge=footbridge&deal=")
  expect tab.address() != "/?bridge=footbridge&deal=3"
  expect tab.is_visible("4 readings left · par is 2")
}

type Move = hang | lift | gauge | read | hint | spare

fn play_in(tab: BrowserTab, move: Move, choice: Int) {
  joint = ["B", "C", "D", "E", "F"][choice % 5]
  match move {
    :hang => if tab.count(css(".coin")) < 6 { tab.click("Hang a coin from {joint}") }
    :lift => tab.press_in("Hang a coin from {joint}", "backspace")
    :gauge => tab.type("Gauge {choice % 2 + 1} on", joint)
    :read => if tab.is_enabled("Read the gauges") { tab.click("Read the gauges") }
    :hint => if tab.is_enabled("Hint") { tab.click("Hint") }
    :spare => tab.click("Replace {["AB", "BC", "BC"][choice % 3]}")
  }
}

const breaks = [WayOut.reload, :close, :other_deal]

// Leaves the round, and returns the tab that has come back to it.
fn after_break(tab: BrowserTab, way_out: WayOut) -> BrowserTab {
  address = tab.address()
  leave(tab, way_out)
  if way_out == :close { return open_tab(address) }
  if way_out != :reload { tab.visit(address) }
  tab
}

// The page's words and controls, and where the coins are.
fn round_in(tab: BrowserTab) -> (Text, Text, Text?) {
  (tab.screen(), stacks(tab), stars(tab, "Footbridge"))
}

// A break forgets the moves that Undo could take back, and nothing else.
fn round_after_break_in(tab: BrowserTab) -> (Text, Text, Text?) {
  (screen, coins, best) = round_in(tab)
  (screen.replace("[Undo]", "[Undo, disabled]"), coins, best)
}

test "whatever is played, and however it's left, a round goes on as it would without a break" {
  set_time_limit(120s)
  (way_out, seed) = (each(breaks), each(0..2))
  var rng = random.new(seed * breaks.size + Int(way_out))
  steady = open_tab("/?bridge=footbridge&deal=3", browser: "steady")
  var broken = open_footbridge()
  for _ in 0..3 {
    var moves: List<Move> = [:hang, :hang, :lift, :gauge, :read, :spare]
    if seed == 1 { moves.push(:hint) }
    rng.shuffle(edit moves)
    for move in moves {
      choice = rng.below(30)
      for tab in [steady, broken] { play_in(tab, move, choice) }
    }

    broken = after_break(broken, way_out)
    expect round_in(broken) == round_after_break_in(steady)
  }

  for tab in [steady, broken] {
    tab.set_frame_rate(5)
    tab.click("Send the cart")
    if tab.is_visible("Send it") { tab.click("Send it") }
  }

  broken = after_break(broken, way_out)
  wait(9s)
  expect round_in(broken) == round_in(steady) and broken.is_visible("Play again")
}

test "a reload calls off a drag that wasn't finished, and keeps one that was" {
  (piece, is_dropped) = (each("Lift a coin from C", css(".gauge.gauge-first")), each(false, true))
  tab = open_deal(:footbridge, 3, :reduced)
  hang(tab, "CC")
  tab.hover(piece)
  tab.pointer_down()
  tab.hover("Hang a coin from D")
  dragged = (stacks(tab), gauge_joints(tab))
  expect dragged != ("C2", ["B", "E"])
  if is_dropped { tab.pointer_up() }

  tab.reload()
  expect (stacks(tab), gauge_joints(tab)) == if is_dropped { dragged } else { ("C2", ["B", "E"]) }
}

test "two tabs on one puzzle share their readings, and each has its own coins and gauges" {
  set_time_limit(120s)
  (first, second) = (open_footbridge(), open_footbridge())
  measure(first, "CCCCCC", "C", "E")
  expect stacks(second) == "" and second.is_visible("3 readings left · par is 2")
  measure(second, "CCCCCC", "B", "E")
  for tab in [first, second] {
    expect notebook(tab)
      == ["1 6 on C 36 at C (+8) 23 at E (+4) 2", "2 6 on C 13 at B (−2) 23 at E (+4) 1"]
    expect tab.is_visible("Only BC fits the readings.")
    expect tab.is_visible("2 readings left · par is 2")
  }

  expect gauge_joints(first) == ["C", "E"] and gauge_joints(second) == ["B", "E"]
}

test "two tabs on one puzzle share its hint and its cart, and a third puzzle has neither" {
  set_time_limit(120s)
  (first, second) = (open_footbridge(), open_footbridge())
  other = open_tab("/?bridge=footbridge&deal=4")
  first.click("Hint")
  first.click("Replace AB")
  send_cart(second, ["BC"])
  for tab in [first, second] {
    expect tab.texts(css(".earned .caption")) == ["Cart across", "2 readings or fewer"]
    expect tab.texts(css("[aria-pressed=true]")) == ["BC"] and tab.is_disabled("Send the cart")
  }

  send_cart(other, ["AB"])
  expect other.count(css(".earned")) == 3
}

test "a tab that's still asking whether to send the cart can't send a second one" {
  (first, second) = (open_footbridge(), open_footbridge())
  first.click("Send the cart")
  send_cart(second, ["BC"])
  first.click("Send it")
  second.reload()
  for tab in [first, second] { expect tab.is_visible("The cart is safely across") }
}

test "a tab that slept through a lost round can't go on with it" {
  tab = open_footbridge()
  hang(tab, "C")
  tab.click("Replace BC")
  elsewhere = open_tab(tab.address(), browser: "elsewhere")
  send_cart(elsewhere, ["AB"])
  sleep_through(tab, elsewhere)

  tab.click(each("Send the cart", "Read the gauges", "Hint", "Hang a coin from C"))
  expect tab.is_visible("The bridge gave way") and tab.count(css(".purse .full")) == 6
  tab.reload()
  expect tab.is_visible("The bridge gave way") and stars(tab, "Footbridge") == "0 stars"
  expect notebook(tab).is_empty()
}

test "a tab that slept through four readings neither erases them nor gets a fifth" {
  set_time_limit(120s)
  tab = open_footbridge()
  hang(tab, "F")
  elsewhere = open_tab(tab.address(), browser: "elsewhere")
  for joint in ["B", "C", "D", "E"] { measure(elsewhere, joint, "C", "E") }
  sleep_through(tab, elsewhere)

  tab.click("Read the gauges")
  expect tab.texts(css(".gauge-first dd"))[1] == "?"
  tab.click("Lift all")
  tab.reload()
  expect notebook(tab) == notebook(elsewhere) and notebook(tab).size == 4
}

test "a reading that couldn't be saved joins another tab's, once there's room" {
  set_time_limit(120s)
  (first, second) = (open_footbridge(), open_footbridge())
  first.set_storage_full(true)
  measure(first, "CCCCCC", "C", "E")
  first.set_storage_full(false)
  measure(second, "CCCCCC", "B", "E")
  first.click("Replace BC")
  first.reload()
  for tab in [first, second] { expect tab.is_visible("2 readings left · par is 2") }
  expect first.browser_messages().is_empty()
}

test "however a solo round is left, it goes on with its way, its theories and its marks" {
  set_time_limit(120s)
  way_out = each(breaks)
  steady = open_tab("/?bridge=footbridge&deal=3", browser: "steady")
  var broken = open_footbridge()
  for tab in [steady, broken] { tab.click("Solo") }
  for (strut, gauge) in [("BD", "C"), ("AB", "B"), ("BC", "D")] {
    for tab in [steady, broken] {
      name_theories(tab, strut)
      for control in ["Suspect", "Mark {strut} suspect", "Replace"] { tab.click(control) }
      measure(tab, "CCC", gauge, "E")
    }

    broken = after_break(broken, way_out)
    expect round_in(broken) == round_after_break_in(steady)
    expect broken.count(css(".penciled")) == broken.count(css(".theory"))
  }

  expect broken.is_visible("0 theories left") and broken.is_checked("Solo")
}

test "a bridge with readings that couldn't be saved isn't left without asking" {
  tab = open_footbridge()
  tab.set_storage_full(true)
  measure(tab, "C", "C", "E")
  tab.click("Footbridge")
  tab.click("Arch")
  tab.click("Cancel")
  expect tab.is_visible("3 readings left · par is 2")
  tab.click("Arch")
  tab.click("Leave")
  expect tab.count(css(".strut")) == 17 and tab.is_visible("4 readings left · par is 2")
}

test "the browser asks before a reload wipes a notebook that couldn't be saved" {
  tab = open_footbridge()
  tab.set_storage_full(true)
  measure(tab, "C", "C", "E")
  tab.reload()
  expect tab.browser_messages() == ["Leave site?"]
}

test "only the readings that weren't saved are asked about, and the next move saves them" {
  tab = open_footbridge()
  measure(tab, "C", "C", "E")
  tab.set_storage_full(true)
  tab.click("Hang a coin from D")
  tab.reload()
  expect tab.is_visible("3 readings left · par is 2")

  measure(tab, "D", "C", "E")
  tab.set_storage_full(false)
  tab.click("Lift all")
  tab.reload()
  expect tab.is_visible("2 readings left · par is 2") and tab.browser_messages().is_empty()
}

type Stage = set_up | read | cart_sent | next_round

test "every way out of a round asks first, just when there are readings to lose" {
  set_time_limit(120s)
  (way_out, stage) = (each(WayOut.reload, :other_address, :other_bridge), each(Stage.all))
  is_full = each(false, true)
  tab = open_footbridge()
  tab.set_storage_full(is_full)
  tab.click("Hint")
  if stage != :set_up { tab.click("Read the gauges") }
  if stage is :cart_sent | :next_round { send_cart(tab, ["BC"]) }
  if stage == :next_round { tab.click("Play again") }

  leave(tab, way_out)
  questions = tab.browser_messages().size + tab.count(css("dialog"))
  expect questions == if stage == :read and is_full { 1 } else { 0 }
}
