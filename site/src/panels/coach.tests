import test_tabs { BrowserTab, css, open_tab }
import ../helpers { hang, measure, open_footbridge, open_solo, send_cart }

with test_tabs

fn headline(tab: BrowserTab) -> Text { tab.texts(css(".coach strong")).join("") }

test "the advice follows a round from start to end" {
  tab = open_footbridge()
  expect headline(tab) == "One strut is soft."
  hang(tab, "C")
  expect headline(tab) == "Plan your test."
  measure(tab, "CCCCCC", "C", "E")
  expect headline(tab) == "2 suspects are left."
  measure(tab, "CCCCCC", "B", "E")
  expect headline(tab) == "It must be BC."
  tab.click("Replace AB")
  expect headline(tab) == "It must be BC."
  tab.click("Replace BC")
  expect headline(tab) == "The repair is ready."
  send_cart(tab, [])
  expect headline(tab) == "It held."
}

test "when two struts are soft, the repair isn't ready until both are replaced" {
  tab = open_tab("/?bridge=fish_belly&deal=0")
  for _ in 0..2 {
    tab.click("Hint")
    tab.click("Read the gauges")
  }

  tab.click("Replace CD")
  expect headline(tab) == "It must be CD and FG."
  tab.click("Replace FG")
  expect headline(tab) == "The repair is ready."
}

test "someone who has run out of readings is told to guess" {
  tab = open_footbridge()
  for joint in ["B", "C", "D", "E"] { measure(tab, joint, "C", "E") }
  expect headline(tab) == "No readings are left."
  send_cart(tab, ["FG"])
  expect headline(tab) == "It didn't hold."
}

test "a solo round repeats each reading, and says when it was the last" {
  set_time_limit(120s)
  tab = open_solo()
  expect tab.texts(css(".coach")) == [
    "Reading 1: 36 at C (+8), 23 at E (+4). Which struts could do that? Test again, or make your repair.",
  ]

  for joint in ["B", "D", "F"] { measure(tab, "CCCCCC", joint, "E") }
  expect tab.texts(css(".coach")) == [
    "Reading 4: 12 at F (+2), 23 at E (+4). That was the last. Replace what you suspect, and send the cart.",
  ]
}

test "the later bridges say how many struts are soft" {
  expect headline(open_tab("/?bridge=fish_belly")) == "Two struts are soft."
  expect headline(open_tab("/?bridge=viaduct")) == "One or two struts are soft."
}

test "the help opens and closes, and leaves the round alone" {
  tab = open_footbridge()
  hang(tab, "C")
  tab.click("How to play")
  expect tab.is_visible("Hang coins.")
  tab.click("Back to the bridge")
  expect not tab.is_visible("Hang coins.") and tab.count(css(".coin")) == 1
}
