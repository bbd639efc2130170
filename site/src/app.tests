import test_tabs { BrowserTab, css, open_tab, wait }
import ./helpers {
  Colors, colors, gauge_joints, hang, measure, name_theories, notebook, open_footbridge,
  place_gauges, send_cart, stars,
}

with test_tabs

test "the round in README.md plays as it's shown" {
  set_time_limit(120s)
  tab = open_footbridge()
  tab.set_frame_rate(10)
  expect tab.is_visible("One strut is soft.") and gauge_joints(tab) == ["B", "E"]
  for _ in 0..6 { tab.click("Hang a coin from C") }
  wait(1s)

  tab.drag(css(".gauge.gauge-first"), "Hang a coin from C")
  expect tab.is_visible("At worst, this test leaves 2 of 11 suspects.")
  tab.click("Read the gauges")
  expect notebook(tab) == ["1 6 on C 36 at C (+8) 23 at E (+4) 2"]
  expect tab.is_visible("Still possible: AB, BC.")

  tab.drag(css(".gauge.gauge-first"), "Hang a coin from B")
  expect tab.is_visible("This test is sure to find the answer.")
  tab.click("Read the gauges")
  expect notebook(tab)[1] == "2 6 on C 13 at B (−2) 23 at E (+4) 1"
  expect tab.is_visible("It must be BC.")

  tab.click(css("[data-strut=BC]"))
  send_cart(tab, [])
  expect tab.is_visible("The cart is safely across") and stars(tab, "Footbridge") == "3 stars"
  expect tab.is_visible("BC was soft. You took 2 readings.")
}

test "the colors show which struts are stretched, squeezed and spared" {
  tab = open_tab("/")
  expect tab.count(css(".strut.spared")) == 11

  tab.click("Hang a coin from C")
  expect colors(tab) == Colors { stretched: "AC BC CD CE EF EG", squeezed: "AB BD DE DF FG" }

  // Equal loads on each side leave no shear in the middle.
  tab.click("Hang a coin from E")
  expect colors(tab).spared == "CD DE"
}

// rules/strain.tests works these out by hand. EG's is only an eighth of a coin.
test "a light force is colored too" {
  tab = open_footbridge()
  hang(tab, "B")
  expect colors(tab) == Colors { stretched: "AC CD CE EF EG", squeezed: "AB BC BD DE DF FG" }
  expect tab.attribute(css("[data-strut=EG]"), "aria-label") == "Strut EG, stretched by 0.1 coins"
}

fn tint(tab: BrowserTab, strut: Str) -> F64 {
  tab.attribute(css("[data-strut={strut}] .tint"), "opacity")?.to_float() else panic("no tint")
}

fn arrows(tab: BrowserTab, strut: Str) -> Text {
  tab.attribute(css("[data-strut={strut}] .arrows"), "d") else ""
}

test "a working strut is clearly tinted, more so for more force, and has arrows to match" {
  tab = open_footbridge()
  expect tint(tab, "EG") == 0.0 and arrows(tab, "EG") == ""
  hang(tab, "B")
  expect 0.3 <= tint(tab, "EG") < tint(tab, "AC") < tint(tab, "AB") <= 1.0

  // The left arrow of a stretched strut points left, and that of a squeezed one points right.
  expect arrows(tab, "EG").starts_with("M-22 -3.5l-5 ")
  expect arrows(tab, "AB").starts_with("M-27 -3.5l5 ")
}

test "a seventh coin is refused, with a reason" {
  tab = open_tab("/")
  for _ in 0..7 { tab.click("Hang a coin from C") }
  expect tab.count(css(".coin")) == 6
  expect tab.is_visible("All six coins are hanging. Lift one first.")
  tab.click("Lift a coin from C")
  expect tab.count(css(".coin")) == 5 and tab.count(css(".purse .full")) == 1
}

test "another bridge starts with no coins, and the address names its puzzle" {
  tab = open_tab("/?bridge=camelback&deal=7")
  expect tab.count(css(".strut")) == 17 and tab.address() == "/?bridge=camelback&deal=7"
  tab.click("Hang a coin from E")
  tab.click("Viaduct")
  expect tab.count(css(".strut")) == 21 and tab.count(css(".coin")) == 0
  expect tab.address().starts_with("/?bridge=viaduct&deal=")
}

test "an address that makes no sense gives the first bridge" {
  tab = open_tab(each("/?bridge=rope&deal=many", "/?deal=-5", "/?deal=99999999999999999999"))
  expect tab.count(css(".strut")) == 11
}

// What a gauge would read if the bridge were sound, what it does read, and the difference.
fn figures(tab: BrowserTab, gauge: Str) -> List<Text> { tab.texts(css(".gauge-{gauge} dd")) }

// rules/deduction.tests works out these sags by hand.
test "the gauges keep their secret until they're read" {
  tab = open_footbridge()
  hang(tab, "CCCCCC")
  place_gauges(tab, "C", "E")
  expect figures(tab, "first") == ["28", "?", "?"] and tab.count(css(".needle.unread")) == 2

  tab.click("Read the gauges")
  expect figures(tab, "first") == ["28", "36", "+8"]
  expect figures(tab, "second") == ["19", "23", "+4"]
  expect tab.attribute(css(".gauge-first .pointer"), "style") == "rotate: -4deg;"
  expect tab.attribute(css(".gauge-first .needle"), "style") == "rotate: 12deg;"
  expect tab.is_visible("3 readings left · par is 2")
}

test "a test that's set up again shows its reading, and can't be paid for twice" {
  tab = open_footbridge()
  measure(tab, "CCCCCC", "C", "E")
  tab.click("Lift a coin from C")
  expect figures(tab, "first") == ["23", "?", "?"]
  hang(tab, "C")
  expect figures(tab, "first") == ["28", "36", "+8"]
  expect tab.is_disabled("Read the gauges") and tab.is_visible("This test is in the notebook.")
}

test "changing the gauges over shows the same two figures, and can't be paid for" {
  tab = open_footbridge()
  measure(tab, "CCCCCC", "C", "E")
  place_gauges(tab, "E", "C")
  expect figures(tab, "first") == ["19", "23", "+4"]
  expect figures(tab, "second") == ["28", "36", "+8"]
  expect tab.is_disabled("Read the gauges") and tab.is_visible("This test is in the notebook.")
  expect tab.is_visible("3 readings left · par is 2")

  // With one gauge somewhere new, it's another test.
  place_gauges(tab, "E", "D")
  expect figures(tab, "first") == ["19", "?", "?"] and tab.is_enabled("Read the gauges")
}

// By virtual work, D sags by 25.6 in a sound bridge, and a soft BC adds 6.25.
test "two figures from different notes are shown together, and can't be paid for" {
  tab = open_footbridge()
  measure(tab, "CCCCCC", "C", "E")
  measure(tab, "CCCCCC", "D", "C")
  place_gauges(tab, "E", "D")
  expect tab.is_disabled("Read the gauges") and tab.is_visible("This test is in the notebook.")
  expect figures(tab, "first") == ["19", "23", "+4"]
  expect figures(tab, "second") == ["26", "32", "+6"]

  // With other coins, it's another test.
  tab.click("Lift a coin from C")
  expect figures(tab, "first") == ["16", "?", "?"] and tab.is_enabled("Read the gauges")
}

test "with the coins off, both gauges are back at zero" {
  tab = open_footbridge()
  measure(tab, "BCCDF", "C", "E")
  tab.click("Lift all")
  expect figures(tab, "first") == ["0", "0", "0"] and figures(tab, "second") == ["0", "0", "0"]
  expect tab.is_disabled("Read the gauges") and tab.is_visible("Hang some coins first.")
}

test "the readings run out" {
  tab = open_footbridge()
  for joint in ["B", "C", "D", "E"] { measure(tab, joint, "C", "E") }
  hang(tab, "F")
  expect tab.is_disabled("Read the gauges") and tab.is_visible("The notebook is full.")
}

test "the page fits a phone, a tablet and a laptop" {
  tab = open_tab("/?bridge=viaduct&deal=1")
  tab.click("Hint")
  tab.click("Read the gauges")
  for width in [320, 390, 768, 1000, 1280] {
    tab.resize(width, 800)
    expect not tab.overflows_horizontally(css("html"))
    (button, panel) =
      (tab.bounding_box("Set up reading 1 again"), tab.bounding_box(css(".notebook")))
    expect button.x + button.width < panel.x + panel.width
  }
}

test "a solo round and its result fit a phone, a tablet and a laptop" {
  set_time_limit(120s)
  tab = open_tab("/?bridge=viaduct&deal=1")
  tab.click("Solo")
  measure(tab, "CC", "C", "E")
  name_theories(tab, "AB+BC CD+DE FG+HI EF")
  for is_over in [false, true] {
    if is_over { send_cart(tab, ["FG", "HI"]) }
    for width in [320, 390, 768, 1000, 1280] {
      tab.resize(width, 800)
      expect not tab.overflows_horizontally(css("html"))
      expect not tab.overflows_horizontally(css(".model"))
    }
  }
}

test "random clicking never breaks the page" {
  set_time_limit(120s)
  tab = open_tab(each("/?bridge=footbridge&deal=3", "/?bridge=fish_belly&deal=0"))
  tab.set_frame_rate(4)
  tab.run_random_steps(50)
}

// The arch is the kind of bridge in which a soft strut changes the forces in the others.
test "before a reading, the colors and the forecast don't depend on which strut is soft" {
  var shown = List<(Text, List<Text?>)>()
  for deal in [0, 2] {
    tab = open_tab("/?bridge=arch&deal={deal}")
    hang(tab, "EEEEEE")
    labels = ["DF", "EG", "FH"].map(name => tab.attribute(css("[data-strut={name}]"), "aria-label"))
    shown.push((tab.texts(css("main")).join(""), labels))
  }

  expect shown[0] == shown[1]
}

test "the lists of joints follow the gauges to a new bridge" {
  tab = open_footbridge()
  place_gauges(tab, "F", "B")
  tab.click("Arch")
  expect tab.texts(css("option:checked")) == ["C", "H"]
}
