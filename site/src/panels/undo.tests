import test_tabs { BrowserTab, css, open_tab, wait }
import ../helpers {
  gauge_joints, hang, measure, name_theories, open_deal, open_footbridge, open_solo, send_cart,
  sleep_through, spares, stacks, stars,
}

with test_tabs

// Presses Undo, and returns what a screen reader hears.
fn undo(tab: BrowserTab) -> Text {
  tab.click("Undo")
  heard(tab)
}

fn heard(tab: BrowserTab) -> Text { tab.texts(css(".undone[aria-live=polite]")).join("") }

// Picks the piece up and takes it over the joints, without letting go.
fn carry(tab: BrowserTab, piece: Str, path: Str) {
  tab.set_reduced_motion(true)
  wait(1s)
  tab.hover(piece)
  tab.pointer_down()
  for joint in path.chars { tab.hover("Hang a coin from {joint}") }
}

// What the two gauges would read on a sound bridge.
fn if_sound(tab: BrowserTab) -> List<Text> { tab.texts(css(".instrument dd:first-of-type")) }

test "a whole drag is one move, and the coins then come off one at a time" {
  set_time_limit(120s)
  tab = open_footbridge()
  expect tab.is_disabled("Undo") and heard(tab) == ""
  hang(tab, "CCCCEE")
  carry(tab, "Lift a coin from C", "DE")
  tab.pointer_up()
  expect stacks(tab) == "E6" and if_sound(tab) == ["10", "28"]

  expect undo(tab) == "Took back dragging the stack from C."
  expect stacks(tab) == "C4 E2" and if_sound(tab) == ["14", "22"]
  for i, left in ["C4 E1", "C4", "C3", "C2", "C1", ""] {
    expect undo(tab) == "Took back hanging a coin from {if i < 2 { "E" } else { "C" }}."
    expect stacks(tab) == left
  }

  expect tab.is_disabled("Undo")
}

test "a refused coin, a drag that's called off and picking the colors aren't moves" {
  set_time_limit(120s)
  tab = open_footbridge()
  hang(tab, "CCCCCCD")
  carry(tab, "Lift a coin from C", "D")
  tab.press("escape")
  tab.pointer_up()
  tab.click("Gauge 1")
  tab.click("Undo")
  expect stacks(tab) == "C5" and tab.is_checked("Gauge 1")
}

test "a click on a stack is one move, and a drag that ends where it began is none" {
  set_time_limit(120s)
  tab = open_footbridge()
  hang(tab, "CC")
  carry(tab, css(".gauge.gauge-first"), "DE")
  tab.pointer_up()
  tab.click("Lift a coin from C")
  carry(tab, "Lift a coin from C", "DC")
  tab.pointer_up()

  expect undo(tab) == "Took back lifting a coin from C."
  expect stacks(tab) == "C2" and gauge_joints(tab) == ["E", "B"]
  expect undo(tab) == "Took back dragging gauge 1 from B."
  expect stacks(tab) == "C2" and gauge_joints(tab) == ["B", "E"]
}

test "Undo puts a spare back where it was, and the cart then crosses" {
  tab = open_footbridge()
  tab.click("Replace BC")
  tab.click(css("g:has(> [data-strut=AB])"))
  expect spares(tab) == ["AB"]
  expect undo(tab) == "Took back moving the spare from BC to AB." and spares(tab) == ["BC"]
  tab.click("Replace BC")
  expect undo(tab) == "Took back taking the spare out of BC." and spares(tab) == ["BC"]

  send_cart(tab, [])
  expect tab.is_visible("The cart is safely across") and tab.is_disabled("Undo")
}

test "Undo takes back marks and spares, but not a refused spare or the pencil's tool" {
  set_time_limit(120s)
  tab = open_tab("/?bridge=fish_belly&deal=720123")
  for control in ["Solo", "Replace CD", "Replace HI", "Replace AB"] { tab.click(control) }
  for control in ["Suspect", "Mark DE suspect", "Sound", "Mark DE sound"] { tab.click(control) }
  for control in ["Rub out", "Rub out DE", "Rub out AB"] { tab.click(control) }

  steps: List<(Str, Text?)> = [
    ("rubbing out the mark on DE", "marked sound"),
    ("marking DE sound", "marked suspect"),
    ("marking DE suspect", none),
  ]

  for (move, mark) in steps {
    expect undo(tab) == "Took back {move}."
    expect tab.attribute("Rub out DE", "aria-description") == mark
    expect tab.is_checked("Rub out") and spares(tab) == ["CD", "HI"]
  }

  expect undo(tab) == "Took back replacing HI." and spares(tab) == ["CD"]
}

test "what Undo leaves is kept, and a reload or another puzzle forgets the moves" {
  tab = open_footbridge()
  hang(tab, "CCC")
  tab.click("Undo")
  tab.reload()
  expect stacks(tab) == "C2" and tab.is_disabled("Undo")
  hang(tab, "DD")
  tab.click("Undo")
  tab.click("Arch")
  expect tab.is_disabled("Undo") and heard(tab) == ""
}

test "each tab undoes its own moves" {
  (first, second) = (open_footbridge(), open_footbridge())
  hang(first, "C")
  expect second.is_disabled("Undo")
  hang(second, "D")
  first.click("Undo")
  expect stacks(first) == "" and first.is_disabled("Undo")
  expect stacks(second) == "D1" and second.is_enabled("Undo")
}

test "Undo in a tab that slept keeps another's reading, and does nothing after its cart" {
  set_time_limit(120s)
  is_sent = each(false, true)
  (tab, elsewhere) = (open_footbridge(), open_tab("/?bridge=footbridge&deal=3", browser: "other"))
  tab.click("Replace BC")
  tab.click("Replace CD")
  measure(elsewhere, "CC", "C", "E")
  if is_sent { send_cart(elsewhere, ["AB"]) }
  sleep_through(tab, elsewhere)

  tab.click("Undo")
  expect tab.is_disabled("Undo") == is_sent
  tab.reload()
  expect spares(tab) == [if is_sent { "AB" } else { "BC" }]
  expect tab.count(css(".notebook tbody tr")) == 1
}

test "Undo goes past a reading and a theory, which both stay spent" {
  set_time_limit(120s)
  tab = open_solo()
  tab.click("Lift all")
  tab.click("Set up reading 1 again")
  name_theories(tab, "BC")
  expect undo(tab) == "Took back setting up reading 1 again." and stacks(tab) == ""
  expect undo(tab) == "Took back lifting all the coins." and stacks(tab) == "C6"
  expect undo(tab) == "Took back moving gauge 1 to C." and gauge_joints(tab) == ["B", "E"]
  expect tab.is_visible("3 readings left · par is 2") and tab.is_visible("2 theories left")
}

test "Undo takes back a hint's test, and the hint still costs its star" {
  tab = open_footbridge()
  hang(tab, "D")
  tab.click("Hint")
  expect stacks(tab) == "C6"
  expect undo(tab) == "Took back setting up the hint's test. The hint still costs a star."
  expect stacks(tab) == "D1" and tab.is_disabled("Solo")
  send_cart(tab, ["BC"])
  expect stars(tab, "Footbridge") == "2 stars"
}

test "in a guided round, Undo says that it took back a mark that can't be seen" {
  tab = open_footbridge()
  hang(tab, "C")
  for control in ["Solo", "Suspect", "Mark DE suspect", "Mark AB suspect"] { tab.click(control) }
  notice = "That took back a pencil mark, which a guided round doesn't show."
  tab.click("Undo")
  expect not tab.is_visible(notice) and tab.count(css(".penciled")) == 1

  for control in ["Guided", "Undo"] { tab.click(control) }
  expect tab.is_visible(notice) and tab.is_checked("Guided") and stacks(tab) == "C1"
  tab.click("Solo")
  expect tab.count(css(".penciled")) == 0
}

test "Ctrl+Z or Cmd+Z takes back a choice in a gauge's list and Lift all, but not under the help" {
  set_time_limit(120s)
  keys = each("ctrl+z", "meta+z")
  tab = open_footbridge()
  hang(tab, "CCCCEE")
  tab.click("Lift all")
  tab.type("Gauge 1 on", "E")
  expect gauge_joints(tab) == ["E", "B"]
  tab.press_in("Gauge 1 on", keys)
  expect gauge_joints(tab) == ["B", "E"] and stacks(tab) == ""
  tab.press(keys)
  expect stacks(tab) == "C4 E2" and heard(tab) == "Took back lifting all the coins."

  tab.click("How to play")
  tab.press(keys)
  expect tab.has_text(css(".help"), "Undo, under the bridge, takes back your last move")
  tab.click("Back to the bridge")
  expect stacks(tab) == "C4 E2"
}

test "a joint's keys are one move each, and no other Z undoes or redoes one" {
  tab = open_footbridge()
  for key in ["enter", "space", "backspace", "1", "1", "z", "ctrl+shift+z", "ctrl+alt+z"] {
    tab.press_in("Hang a coin from D", key)
  }

  for (coins, gauge) in [("D1", "D"), ("D1", "B"), ("D2", "B"), ("D1", "B"), ("", "B"), ("", "B")] {
    expect stacks(tab) == coins and gauge_joints(tab) == [gauge, "E"]
    tab.press("ctrl+z")
  }
}

// Where the focus goes is up to a real browser, so reduced motion moves these two tests to
// Chromium.
test "Ctrl+Z does nothing while a question is open, wherever the focus is" {
  set_time_limit(120s)
  is_on_toast = each(false, true)
  tab = open_deal(:footbridge, 3, :reduced)
  hang(tab, "CCCCCCC")
  tab.click("Send the cart")
  if is_on_toast { tab.focus(css(".toast button")) }
  tab.press("ctrl+z")
  tab.click("Cancel")
  expect stacks(tab) == "C6"
}

test "Ctrl+Z works when the button that had the focus has just been disabled" {
  set_time_limit(120s)
  tab = open_deal(:footbridge, 3, :reduced)
  hang(tab, "CC")
  tab.click(each("Lift all", "Read the gauges"))
  before = stacks(tab)
  tab.press("ctrl+z")
  expect stacks(tab) == if before == "" { "C2" } else { "C1" }
}

test "Ctrl+Z ends a drag, and letting go then moves nothing" {
  set_time_limit(120s)
  (path, left) = each(("D", "C3"), ("", "C2"))
  tab = open_footbridge()
  hang(tab, "CCC")
  carry(tab, "Lift a coin from C", path)
  tab.press("ctrl+z")
  tab.pointer_up()
  expect stacks(tab) == left
}

test "Ctrl+Z keeps a press from lifting a coin, even with nothing to take back" {
  set_time_limit(120s)
  tab = open_footbridge()
  hang(tab, "CCC")
  tab.reload()
  carry(tab, "Lift a coin from C", "")
  tab.press("ctrl+z")
  tab.pointer_up()
  expect stacks(tab) == "C3"
  tab.click("Lift a coin from C")
  expect stacks(tab) == "C2"
}
