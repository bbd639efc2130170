import test_tabs { BrowserTab, css, open_tab, wait }
import ../helpers { hang, measure, open_deal, open_footbridge, open_solo, send_cart, stars }

with test_tabs

fn earned(tab: BrowserTab) -> List<Text> { tab.texts(css(".earned .caption")) }

test "the right repair after two readings earns three stars, and leads to the next bridge" {
  tab = open_footbridge()
  measure(tab, "CCCCCC", "C", "E")
  measure(tab, "CCCCCC", "B", "E")
  send_cart(tab, ["BC"])
  expect tab.is_visible("The cart is safely across")
  expect tab.is_visible("BC was soft. You took 2 readings.")
  expect earned(tab) == ["Cart across", "2 readings or fewer", "No hints"]
  expect tab.count(css(".strut")) == 11 and tab.count(css(".coin")) == 0

  tab.click("Next bridge")
  expect tab.count(css(".strut")) == 17 and tab.count(css(".splint")) == 0
  expect tab.is_visible("4 readings left · par is 2")
}

test "on the viaduct, three of the five readings keep to par, and four don't" {
  set_time_limit(120s)
  (joints, won) = each(("CDE", "★★★"), ("CDEG", "★★"))
  tab = open_tab("/?bridge=viaduct&deal=1")
  expect tab.is_visible("5 readings left · par is 3")
  for joint in joints.chars { measure(tab, "{joint}", "C", "I") }
  send_cart(tab, ["FG", "HI"])
  expect earned(tab).has("3 readings or fewer") == (joints == "CDE")
  expect tab.texts(css("[aria-current] .won")) == [won]
}

test "a hint costs a star" {
  tab = open_footbridge()
  tab.click("Hint")
  send_cart(tab, ["BC"])
  expect earned(tab) == ["Cart across", "2 readings or fewer"]
}

test "the wrong repair wrecks the bridge, and shows the strut that was soft" {
  tab = open_footbridge()
  send_cart(tab, ["AB"])
  expect tab.is_visible("The bridge gave way") and earned(tab).is_empty()
  expect tab.is_visible("BC was soft, and it snapped under the cart.")
  expect tab.count(css(".strut.lit")) == 2 and tab.count(css(".lit[data-strut=BC]")) == 2
  expect not tab.is_visible("Next bridge")

  tab.click("Play again")
  expect tab.count(css(".strut")) == 11 and tab.is_enabled("Send the cart")
}

test "mending one of two soft struts isn't enough" {
  tab = open_tab("/?bridge=fish_belly&deal=0")
  send_cart(tab, ["CD", "AB"])
  expect tab.is_visible("CD and FG were soft, and FG snapped under the cart.")
}

test "the cart isn't sent over an unrepaired bridge without asking" {
  tab = open_footbridge()
  hang(tab, "C")
  tab.click("Send the cart")
  tab.click("Cancel")
  expect tab.count(css(".coin")) == 1 and tab.is_enabled("Read the gauges")
  tab.click("Send the cart")
  tab.click("Send it")
  expect tab.is_visible("The cart is on its way…")
}

test "the repair can't be changed once the cart is rolling, and leaving stops it" {
  tab = open_footbridge()
  tab.click("Replace AB")
  tab.click("Send the cart")
  wait(500ms)
  expect tab.is_disabled("Replace BC")
    and tab.is_disabled("Send the cart")
    and tab.is_disabled("Hint")

  tab.click("Arch")
  wait(10s)
  expect tab.count(css(".strut")) == 17 and tab.count(css(".result")) == 0
}

test "with less motion, the ending comes at once" {
  tab = open_deal(:footbridge, 3, :reduced)
  tab.click("Replace AB")
  tab.click("Send the cart")
  wait(200ms)
  expect tab.is_visible("The bridge gave way")
}

test "the last bridge has no next one" {
  tab = open_tab("/?bridge=viaduct&deal=54975")
  send_cart(tab, ["EF"])
  expect tab.is_visible("EF was soft. You took 0 readings.")
  expect tab.texts(css(".result button")) == ["Play again", "Share this puzzle"]
}

test "the link that's shared names the puzzle that was played" {
  tab = open_footbridge()
  send_cart(tab, ["BC"])
  tab.click("Share this puzzle")
  expect (tab.copied() else "").ends_with("/?bridge=footbridge&deal=3")
}

test "a second round keeps its ending until the cart has rolled, and its link names its own faults" {
  tab = open_footbridge()
  send_cart(tab, ["BC"])
  tab.click("Next bridge")
  tab.click("Replace AB")
  tab.click("Send the cart")
  expect tab.is_visible("The cart is on its way…") and tab.count(css(".truth")) == 0
  wait(9s)

  friend = open_tab(tab.address(), browser: "friend")
  send_cart(friend, ["AB"])
  expect friend.count(css(".truth")) == 1
    and friend.texts(css(".truth")) == tab.texts(css(".truth"))
  expect friend.address().starts_with("/?bridge=camelback&")
}

test "a lost round doesn't say that par was missed or a hint was taken, when neither happened" {
  tab = open_footbridge()
  send_cart(tab, ["AB"])
  expect tab.texts(css(".result li")) == [
    "Missed: Cart across",
    "2 readings or fewer Needs the cart to cross",
    "No hints Needs the cart to cross",
  ]
}

test "in every ending, a star that isn't earned gives the true reason, to the eye and the ear" {
  set_time_limit(120s)
  (has_crossed, is_over_par, is_helped) = (each(true, false), each(false, true), each(false, true))
  tab = open_footbridge()
  if is_helped { tab.click("Hint") }
  if is_over_par {
    for joint in ["B", "C", "D"] { measure(tab, joint, "C", "E") }
  }

  send_cart(tab, [if has_crossed { "BC" } else { "AB" }])
  said = tab.texts(css(".result li"))
  expect said[0] == "{if has_crossed { "Earned" } else { "Missed" }}: Cart across"
  for (i, caption, is_spoiled) in [
    (1, "2 readings or fewer", is_over_par),
    (2, "No hints", is_helped),
  ] {
    expect said[i] == match (has_crossed, is_spoiled) {
      (true, true) => "Missed: {caption}"
      (true, false) => "Earned: {caption}"
      (false, _) => "{caption} Needs the cart to cross"
    }
  }

  reasons = css(
    ".result li :not(.sr-only, [aria-hidden], [aria-hidden] *)",
    text: "Needs the cart to cross",
  )
  expect tab.texts(reasons).size == if has_crossed { 0 } else { 2 }
  expect has_crossed or earned(tab).is_empty()
}

fn lessons(tab: BrowserTab) -> List<Text> { tab.texts(css(".lesson")) }

test "a guess between two suspects earns no medal, and the result says what would have told" {
  set_time_limit(120s)
  strut = each("BC", "AB", "BD")
  tab = open_solo()
  send_cart(tab, [strut])
  expect stars(tab, "Footbridge") == if strut == "BC" { "3 stars" } else { "0 stars" }
  expect tab.is_visible("No medal") and tab.is_visible("The bridge gave way") == (strut != "BC")

  var said: List<Text> = [
    "2 suspects still fitted: AB and BC.",
    "Next, a hint would have hung 6 coins on B, with the gauges on B and C.",
  ]

  if strut == "BD" { said.insert(0, "Reading 1 had cleared BD.") }
  expect lessons(tab) == said
}

test "the test that the result gives is the hint's, and it tells the two apart" {
  tab = open_footbridge()
  measure(tab, "CCCCCC", "C", "E")
  tab.click("Hint")
  tab.click("Read the gauges")
  expect tab.texts(css("tbody tr"))[1] == "2 6 on B 15 at B (+1) 13 at C (−2) 1"
  expect tab.is_visible("Only BC fits the readings.")
}

test "a guided round is explained too, by the first reading that cleared its spare" {
  set_time_limit(120s)
  (strut, said) =
    each(("BC", ""), ("AB", "Reading 2 had cleared AB."), ("BD", "Reading 1 had cleared BD."))
  tab = open_footbridge()
  for (first, second) in [("C", "E"), ("B", "E"), ("D", "F")] {
    measure(tab, "CCCCCC", first, second)
  }

  send_cart(tab, [strut])
  expect lessons(tab).join(" ") == said and tab.count(css(".medal")) == 0
}

test "both spares are explained, and no more than six suspects are named" {
  tab = open_tab("/?bridge=fish_belly&deal=720123")
  measure(tab, "EEEEEE", "C", "G")
  send_cart(tab, ["AB", "DF"])
  expect lessons(tab)[..2] == ["Reading 1 had cleared AB.", "Reading 1 had cleared DF."]

  unread = open_footbridge()
  unread.click("Replace AB")
  unread.set_frame_rate(5)
  unread.click("Send the cart")
  expect lessons(unread).is_empty()
  wait(9s)
  expect lessons(unread)[0] == "11 suspects still fitted: AB, AC, BC, BD, CD, CE and 5 more."
}
