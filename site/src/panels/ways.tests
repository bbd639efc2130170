import test_tabs { BrowserTab, css, open_tab }
import ../helpers {
  hang, measure, notebook, open_footbridge, open_solo, send_cart, sleep_through, stars,
}
import ../saves

with test_tabs

fn way_of(tab: BrowserTab) -> Text {
  ["Guided", "Solo"].filter(way => tab.is_checked(way)).join("")
}

test "a solo round has its reading, and no count, tag, crossing off, square or Hint" {
  tab = open_solo()
  expect notebook(tab) == ["1 6 on C 36 at C (+8) 23 at E (+4)"]
  expect tab.texts(css(".coach strong")) == ["Reading 1: 36 at C (+8), 23 at E (+4)."]
  expect tab.count(css(".tag, .cleared, .suspected, .narrowed, .square, .rating, .finding")) == 0
  expect tab.count(css(".strut-chip[aria-description]")) == 0 and tab.count(css(".sight")) == 1
  expect not tab.is_visible("Hint") and not tab.has_text(css(".notebook"), "Suspects")
  expect tab.is_visible("3 readings left · par is 2")
}

test "the way is free until a reading or a hint, and then a guided round stays guided" {
  tab = open_footbridge()
  hang(tab, "C")
  expect way_of(tab) == "Guided"
  for way in ["Solo", "Guided"] {
    tab.click(way)
    expect way_of(tab) == way and tab.is_visible("Hint") == (way == "Guided")
  }

  tab.click(each("Hint", "Read the gauges"))
  expect tab.is_disabled("Solo") and tab.is_visible("This round stays guided.")
}

test "a solo round turns guided for good, after asking, and the next round is solo" {
  set_time_limit(120s)
  tab = open_solo()
  expect tab.is_visible("If you pick Guided, this round stays guided.")
  tab.click("Guided")
  expect tab.count(css(".tag, .finding")) == 0
  tab.click("Cancel")
  expect way_of(tab) == "Solo" and tab.count(css(".tag, .finding")) == 0

  tab.click("Guided")
  tab.click("Turn guided")
  expect way_of(tab) == "Guided" and tab.is_disabled("Solo")
  expect tab.is_visible("Still possible: AB, BC.") and tab.has_text(css(".notebook"), "Suspects")
  tab.reload()
  for same in [tab, open_footbridge()] {
    expect way_of(same) == "Guided" and same.is_disabled("Solo")
  }

  measure(tab, "CCCCCC", "B", "E")
  send_cart(tab, ["BC"])
  expect stars(tab, "Footbridge") == "3 stars"
  tab.click("Play again")
  expect way_of(tab) == "Solo"
}

test "the arrow keys pick the way, and ask before they turn a round guided" {
  tab = open_footbridge()
  tab.press_in("Guided", "right")
  measure(tab, "C", "C", "E")
  tab.press_in("Solo", "left")
  expect tab.is_visible("Turn this round guided?")
  tab.press("escape")
  expect way_of(tab) == "Solo" and not tab.is_visible("Hint")
}

test "new rounds start the way that was last freely picked, and kept ones keep their own" {
  tab = open_footbridge()
  tab.click("Solo")
  expect tab.address() == "/?bridge=footbridge&deal=3"
  expect way_of(open_tab(tab.address(), browser: "friend")) == "Guided"

  tab.visit("/?bridge=arch&deal=0")
  expect way_of(tab) == "Solo"
  tab.click("Guided")
  tab.visit("/?bridge=footbridge&deal=3")
  expect way_of(tab) == "Solo"
  tab.click("Viaduct")
  expect way_of(tab) == "Guided"
}

test "a round that was kept before there was a choice is guided" {
  tab = open_tab("/?bridge=arch&deal=0")
  tab.click("Solo")
  setup = `{"coins":{"stacks":[0,0,6,0,0,0,0]},"gauges":{"first":2,"second":4}}`
  round = `{"tried":[SETUP],"replaced":[6],"was_helped":false,"is_cart_sent":false}`
  kept = `[{"deal":{"bridge":"footbridge","seed":3},"game":{"round":ROUND,"setup":SETUP}}]`
  tab.store(:unsent, saves.key, kept.replace("ROUND", round).replace("SETUP", setup))
  tab.click("Footbridge")
  expect way_of(tab) == "Guided" and tab.is_visible("Still possible: AB, BC.")
}

test "two tabs share the way" {
  (first, second) = (open_footbridge(), open_footbridge())
  for (tab, way) in [(first, "Solo"), (second, "Guided"), (second, "Solo")] {
    tab.click(way)
    expect way_of(first) == way and way_of(second) == way
  }

  measure(first, "CCCCCC", "C", "E")
  second.click("Guided")
  second.click("Turn guided")
  expect first.is_disabled("Solo") and first.is_visible("Still possible: AB, BC.")
}

test "a tab that slept through a solo reading gives no hint, and asks before it turns guided" {
  set_time_limit(120s)
  tab = open_tab("/?bridge=footbridge&deal=3", browser: "sleepy")
  sleep_through(tab, open_solo())
  control = each("Hint", "Guided")
  tab.click(control)
  expect tab.is_visible("Turn this round guided?") == (control == "Guided")
  expect tab.count(css(".coin, .tag, .finding")) == 0
}

test "a tab that slept through a guided reading can't pick Solo, for this round or the next" {
  (tab, elsewhere) = (open_tab("/?bridge=footbridge&deal=3", browser: "sleepy"), open_footbridge())
  measure(elsewhere, "CCCCCC", "C", "E")
  sleep_through(tab, elsewhere)
  tab.click("Solo")
  expect way_of(tab) == "Guided" and tab.is_disabled("Solo")
  tab.click("Arch")
  expect way_of(tab) == "Guided"
}

test "a pick that couldn't be saved isn't undone by the next move" {
  tab = open_footbridge()
  hang(tab, "C")
  tab.set_storage_full(true)
  tab.click("Solo")
  tab.click("Read the gauges")
  expect way_of(tab) == "Solo" and tab.count(css(".tag, .finding")) == 0
}

test "a kept solo round doesn't turn guided unless that can be saved" {
  tab = open_solo()
  tab.set_storage_full(true)
  tab.click("Guided")
  tab.click("Turn guided")
  expect way_of(tab) == "Solo" and tab.count(css(".tag, .finding")) == 0
  expect tab.is_visible("The browser couldn't save that, so this round is still solo.")
}
