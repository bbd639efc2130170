import test_tabs { BrowserTab, css, open_tab, wait }
import ../helpers { hang, measure, open_footbridge, send_cart }

with test_tabs

fn earned(tab: BrowserTab) -> List<Text> { tab.texts(css(".earned .caption")) }

test "the right repair after two readings earns three stars, and leads to the next bridge" {
  tab = open_footbridge()
  measure(tab, "CCCCCC", "C", "E")
  measure(tab, "CCCCCC", "B", "E")
  send_cart(tab, ["BC"])
  expect tab.is_visible("The cart is safely across")
  expect tab.is_visible("BC was soft. You took 2 readings.")
  expect earned(tab) == ["Cart across", "2 readings or fewer", "No hints"]
  expect tab.count(css(".strut")) == 11 and tab.count(css(".coin")) == 0

  tab.click("Next bridge")
  expect tab.count(css(".strut")) == 17 and tab.count(css(".splint")) == 0
  expect tab.is_visible("4 readings left · par is 2")
}

test "on the viaduct, three of the five readings keep to par, and four don't" {
  set_time_limit(120s)
  (joints, stars) = each(("CDE", "★★★"), ("CDEG", "★★"))
  tab = open_tab("/?bridge=viaduct&deal=1")
  expect tab.is_visible("5 readings left · par is 3")
  for joint in joints.chars { measure(tab, "{joint}", "C", "I") }
  send_cart(tab, ["FG", "HI"])
  expect earned(tab).has("3 readings or fewer") == (joints == "CDE")
  expect tab.texts(css("[aria-current] .won")) == [stars]
}

test "a hint costs a star" {
  tab = open_footbridge()
  tab.click("Hint")
  send_cart(tab, ["BC"])
  expect earned(tab) == ["Cart across", "2 readings or fewer"]
}

test "the wrong repair wrecks the bridge, and shows the strut that was soft" {
  tab = open_footbridge()
  send_cart(tab, ["AB"])
  expect tab.is_visible("The bridge gave way") and earned(tab).is_empty()
  expect tab.is_visible("BC was soft, and it snapped under the cart.")
  expect tab.count(css(".strut.lit")) == 2 and tab.count(css(".lit[data-strut=BC]")) == 2
  expect not tab.is_visible("Next bridge")

  tab.click("Play again")
  expect tab.count(css(".strut")) == 11 and tab.is_enabled("Send the cart")
}

test "mending one of two soft struts isn't enough" {
  tab = open_tab("/?bridge=fish_belly&deal=0")
  send_cart(tab, ["CD", "AB"])
  expect tab.is_visible("CD and FG were soft, and FG snapped under the cart.")
}

test "the cart isn't sent over an unrepaired bridge without asking" {
  tab = open_footbridge()
  hang(tab, "C")
  tab.click("Send the cart")
  tab.click("Cancel")
  expect tab.count(css(".coin")) == 1 and tab.is_enabled("Read the gauges")
  tab.click("Send the cart")
  tab.click("Send it")
  expect tab.is_visible("The cart is on its way…")
}

test "the repair can't be changed once the cart is rolling, and leaving stops it" {
  tab = open_footbridge()
  tab.click("Replace AB")
  tab.click("Send the cart")
  wait(500ms)
  expect tab.is_disabled("Replace BC")
    and tab.is_disabled("Send the cart")
    and tab.is_disabled("Hint")

  tab.click("Arch")
  wait(10s)
  expect tab.count(css(".strut")) == 17 and tab.count(css(".result")) == 0
}

test "with less motion, the ending comes at once" {
  tab = open_footbridge()
  tab.set_reduced_motion(true)
  tab.click("Replace AB")
  tab.click("Send the cart")
  wait(200ms)
  expect tab.is_visible("The bridge gave way")
}

test "the link that's shared names the puzzle that was played" {
  tab = open_footbridge()
  send_cart(tab, ["BC"])
  tab.click("Share this puzzle")
  expect (tab.copied() else "").ends_with("/?bridge=footbridge&deal=3")
}

test "a second round keeps its ending until the cart has rolled, and its link names its own faults" {
  tab = open_footbridge()
  send_cart(tab, ["BC"])
  tab.click("Next bridge")
  tab.click("Replace AB")
  tab.click("Send the cart")
  expect tab.is_visible("The cart is on its way…") and tab.count(css(".truth")) == 0
  wait(9s)

  friend = open_tab(tab.address(), browser: "friend")
  send_cart(friend, ["AB"])
  expect friend.count(css(".truth")) == 1
    and friend.texts(css(".truth")) == tab.texts(css(".truth"))
  expect friend.address().starts_with("/?bridge=camelback&")
}

test "a lost round doesn't say that par was missed or a hint was taken, when neither happened" {
  tab = open_footbridge()
  send_cart(tab, ["AB"])
  expect tab.texts(css(".result li")) == [
    "Missed: Cart across",
    "2 readings or fewer Needs the cart to cross",
    "No hints Needs the cart to cross",
  ]
}

test "in every ending, a star that isn't earned gives the true reason, to the eye and the ear" {
  set_time_limit(120s)
  (has_crossed, is_over_par, is_helped) = (each(true, false), each(false, true), each(false, true))
  tab = open_footbridge()
  if is_helped { tab.click("Hint") }
  if is_over_par {
    for joint in ["B", "C", "D"] { measure(tab, joint, "C", "E") }
  }

  send_cart(tab, [if has_crossed { "BC" } else { "AB" }])
  said = tab.texts(css(".result li"))
  expect said[0] == "{if has_crossed { "Earned" } else { "Missed" }}: Cart across"
  for (i, caption, is_spoiled) in [
    (1, "2 readings or fewer", is_over_par),
    (2, "No hints", is_helped),
  ] {
    expect said[i] == match (has_crossed, is_spoiled) {
      (true, true) => "Missed: {caption}"
      (true, false) => "Earned: {caption}"
      (false, _) => "{caption} Needs the cart to cross"
    }
  }

  reasons = css(
    ".result li :not(.sr-only, [aria-hidden], [aria-hidden] *)",
    text: "Needs the cart to cross",
  )
  expect tab.texts(reasons).size == if has_crossed { 0 } else { 2 }
  expect has_crossed or earned(tab).is_empty()
}
