import test_tabs { BrowserTab, css, open_tab }
import ../helpers {
  measure, name_theories, notebook, open_footbridge, open_solo, sleep_through, theories,
}

with test_tabs

fn has_square(tab: BrowserTab, tip: Str) -> Bool { tab.count(css(".square[data-tip='{tip}']")) > 0 }

test "three theories get squares, and each says that it fits or which reading it misses" {
  tab = open_solo()
  name_theories(tab, "BD AB BD")
  expect tab.is_visible("That theory is already named, so nothing was spent.")
  expect tab.is_visible("1 theory left")
  name_theories(tab, "BC CD")
  expect tab.is_visible("No theories are left in this round.")
  expect theories(tab) == ["BD misses reading 1", "AB fits", "BC fits"]
  expect has_square(tab, "BD: +14 and +8") and has_square(tab, "AB, BC: +8 and +4")
  expect tab.texts(css("text.name")) == ["BD", "AB, BC"] and tab.count(css(".square")) == 3
  expect tab.is_visible("3 readings left · par is 2")

  tab.type("Gauge 1 on", "B")
  expect has_square(tab, "AB: +11 and +4") and has_square(tab, "BC: −2 and +4")
  expect tab.count(css(".alone, .rating, .sight")) == 0
  tab.click("Read the gauges")
  expect tab.texts(css(".coach strong")) == ["Reading 2: 13 at B (−2), 23 at E (+4)."]
  expect theories(tab) == ["BD misses reading 1", "AB misses reading 2", "BC fits"]
  expect tab.attribute(css(".square:not(.cleared)"), "data-tip") == "BC: −2 and +4"
  expect not tab.screen().contains("must be") and tab.count(css(".guilty, .tag")) == 0
}

test "the fish belly allows six theories, of one strut or two in either order" {
  tab = open_tab("/?bridge=fish_belly&deal=720123")
  tab.click("Solo")
  measure(tab, "EEEEEE", "C", "G")
  expect notebook(tab) == ["1 6 on E 34 at C (0) 43 at G (+9)"]
  name_theories(tab, "HI CD CD+HI DE+GI HI+CD CD+CD")
  expect has_square(tab, "HI: +3 and +8") and has_square(tab, "CD: −3 and +1")
  expect theories(tab) == ["HI misses reading 1", "CD misses reading 1", "CD+HI fits", "DE+GI fits"]
  expect tab.is_visible("2 theories left") and tab.count(css(".square")) == 4
}

test "nothing is named until a strut is chosen, and the keyboard alone can name one" {
  tab = open_solo()
  tab.click("Name theory")
  expect tab.is_visible("Choose the theory's strut first.")
  expect theories(tab).is_empty() and tab.count("Second strut") == 0
  tab.press_in("Theory's strut", "down")
  tab.press("tab")
  tab.press("enter")
  expect theories(tab) == ["AB fits"]
}

test "switching to Guided and back neither loses a theory nor gives one back" {
  tab = open_footbridge()
  tab.click("Solo")
  name_theories(tab, "AB")
  tab.click("Guided")
  expect theories(tab).is_empty() and tab.count(css(".square")) == 11
  tab.reload()
  tab.click("Solo")
  expect theories(tab) == ["AB fits"] and tab.is_visible("2 theories left")
}

test "a theory makes a bridge return to its round, and two tabs share their three" {
  set_time_limit(120s)
  first = open_footbridge()
  first.click("Solo")
  name_theories(first, "AB")
  first.click("Arch")
  expect theories(first).is_empty()
  first.click("Footbridge")
  expect first.address() == "/?bridge=footbridge&deal=3"

  second = open_footbridge()
  name_theories(second, "CD CE")
  name_theories(first, "BC")
  expect first.is_visible("No theories are left in this round.")
  for tab in [first, second] { expect theories(tab) == ["AB fits", "CD fits", "CE fits"] }
}

test "a tab that slept through three theories neither erases them nor gets a fourth" {
  tab = open_tab("/?bridge=footbridge&deal=3", browser: "sleepy")
  tab.click("Solo")
  elsewhere = open_footbridge()
  elsewhere.click("Solo")
  name_theories(elsewhere, "AB CD CE")
  sleep_through(tab, elsewhere)

  name_theories(tab, "BC")
  tab.click("Hang a coin from C")
  tab.reload()
  expect theories(tab) == ["AB fits", "CD fits", "CE fits"]
}

test "a theory that couldn't be saved isn't left without asking, and the next move saves it" {
  tab = open_solo()
  tab.set_storage_full(true)
  name_theories(tab, "AB")
  tab.click("Arch")
  expect tab.is_visible("Your theories will be lost.")
  tab.click("Cancel")

  is_saved = each(false, true)
  tab.set_storage_full(not is_saved)
  tab.click("Lift all")
  tab.reload()
  expect tab.browser_messages().size == if is_saved { 0 } else { 1 }
  expect not is_saved or theories(tab) == ["AB fits"]
}
