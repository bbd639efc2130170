import test_tabs { BrowserTab, css, open_tab }
import ../helpers { measure, open_footbridge }

with test_tabs

fn fitted(tab: BrowserTab) -> List<Text> { tab.texts(css(".strut-chip[aria-pressed=true]")) }

test "readings cross off struts, in the list and on the bridge" {
  tab = open_footbridge()
  expect tab.count(css(".strut-chip.suspected")) == 11 and tab.count(css(".tag")) == 0

  measure(tab, "CCCCCC", "C", "E")
  expect tab.texts(css(".strut-chip.suspected")) == ["AB", "BC"]
  expect tab.texts(css(".tag")) == ["?", "?"] and tab.is_visible("Still possible: AB, BC.")

  measure(tab, "CCCCCC", "B", "E")
  expect tab.texts(css(".strut-chip.guilty")) == ["BC"]
    and tab.count(css(".strut-chip.cleared")) == 10
  expect tab.texts(css(".tag[data-tagged=BC]")) == ["!"]
  expect tab.is_visible("Only BC fits the readings.")
}

test "a single spare moves to the latest strut, and a second click takes it back" {
  tab = open_footbridge()
  tab.click("Replace AB")
  tab.click(css("[data-strut=CE]"))
  expect fitted(tab) == ["CE"] and tab.count(css("[data-strut=CE] .splint")) == 1
  expect tab.is_visible("0 spare struts left")
  tab.click("Replace CE")
  expect fitted(tab).is_empty() and tab.is_visible("1 spare strut left")
}

test "a third strut can't be replaced" {
  tab = open_tab("/?bridge=fish_belly&deal=0")
  for name in ["AB", "CD", "EF"] { tab.click("Replace {name}") }
  expect fitted(tab) == ["AB", "CD"]
  expect tab.is_visible("Both spares are in use. Take one back first.")
}
