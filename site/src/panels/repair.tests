import test_tabs { BrowserTab, css, open_tab }
import ../helpers {
  footbridge_struts, measure, name_theories, open_footbridge, send_cart, spares, stars,
}

with test_tabs

test "readings cross off struts, in the list and on the bridge" {
  tab = open_footbridge()
  expect tab.count(css(".strut-chip.suspected")) == 11 and tab.count(css(".tag")) == 0

  measure(tab, "CCCCCC", "C", "E")
  expect tab.texts(css(".strut-chip.suspected")) == ["AB", "BC"]
  expect tab.texts(css(".tag")) == ["?", "?"] and tab.is_visible("Still possible: AB, BC.")

  measure(tab, "CCCCCC", "B", "E")
  expect tab.texts(css(".strut-chip.guilty")) == ["BC"]
    and tab.count(css(".strut-chip.cleared")) == 10
  expect tab.texts(css(".tag[data-tagged=BC]")) == ["!"]
  expect tab.is_visible("Only BC fits the readings.")
}

test "a single spare moves to the latest strut, and a second click takes it back" {
  tab = open_footbridge()
  tab.click("Replace AB")
  tab.click(css("[data-strut=CE]"))
  expect spares(tab) == ["CE"] and tab.count(css("[data-strut=CE] .splint")) == 1
  expect tab.is_visible("0 spare struts left")
  tab.click("Replace CE")
  expect spares(tab).is_empty() and tab.is_visible("1 spare strut left")
}

test "a third strut can't be replaced" {
  tab = open_tab("/?bridge=fish_belly&deal=0")
  for name in ["AB", "CD", "EF"] { tab.click("Replace {name}") }
  expect spares(tab) == ["AB", "CD"]
  expect tab.is_visible("Both spares are in use. Take one back first.")
}

// The marks on the bridge, and then those in the list.
fn marks(tab: BrowserTab) -> (Text, Text) {
  names = footbridge_struts.words().list()
  drawn =
    names.flat_map(name => tab.texts(css(".penciled[data-tagged={name}]")).map(sign => name + sign))
  (
    drawn.join(" "),
    tab.texts(css(".strut-chip:has(.scrap)")).map(chip => chip.replace(" ", "")).join(" "),
  )
}

test "the pencil marks a strut from the list or the bridge, and rubs that out" {
  tab = open_footbridge()
  expect not tab.is_visible("Suspect")
  tab.click("Solo")
  tab.click("Sound")
  expect tab.has_text(css(".coach"), "click a strut to mark it sound")
  tab.click("Mark BC sound")
  tab.click(css("[data-strut=CE]"))
  tab.click("Suspect")
  for name in ["CE", "DE", "FG", "FG"] { tab.press_in("Mark {name} suspect", "enter") }
  expect marks(tab) == ("BC✓ CE? DE?", "BC✓ CE? DE?")
  expect tab.attribute("Mark DE suspect", "aria-pressed") == "true"
  expect tab.attribute("Mark BC suspect", "aria-description") == "marked sound"

  tab.click("Rub out")
  tab.click("Rub out CE")
  expect marks(tab) == ("BC✓ DE?", "BC✓ DE?")
  expect tab.is_visible("1 spare strut left") and tab.count(css(".splint")) == 0
}

test "a wrong mark isn't corrected, doesn't stop a spare, and isn't shown in a guided round" {
  tab = open_footbridge()
  tab.click("Solo")
  tab.click("Sound")
  tab.click("Mark BC sound")
  measure(tab, "CCCCCC", "B", "E")
  tab.click("Replace")
  tab.click("Replace BC")
  expect marks(tab) == ("BC✓", "BC✓") and tab.count(css("[data-strut=BC] .splint")) == 1

  tab.click("Suspect")
  expect tab.attribute("Mark BC suspect", "aria-description") == "marked sound, replaced"
  tab.click("Guided")
  tab.click("Turn guided")
  expect marks(tab) == ("", "") and spares(tab) == ["BC"]
}

test "marks are kept with the round, and each tab has its own, even once the cart is sent" {
  set_time_limit(120s)
  first = open_footbridge()
  for control in ["Solo", "Sound", "Mark BC sound", "Suspect", "Mark DE suspect"] {
    first.click(control)
  }

  name_theories(first, "AB")
  for bridge in ["Arch", "Footbridge"] { first.click(bridge) }
  expect first.address() == "/?bridge=footbridge&deal=3" and marks(first) == ("BC✓ DE?", "BC✓ DE?")

  second = open_footbridge()
  for control in ["Rub out", "Rub out DE"] { second.click(control) }
  name_theories(second, "CD CE")
  expect marks(second) == ("BC✓", "BC✓") and marks(first) == ("BC✓ DE?", "BC✓ DE?")

  send_cart(first, ["BC"])
  expect first.is_visible("The cart is safely across") and stars(first, "Footbridge") == "3 stars"
  expect marks(second).1 == "BC✓"
}
