import test_tabs { BoundingBox, BrowserTab, css, open_blank_tab, open_tab, role, wait }
import ../helpers { hang, measure, open_deal, open_footbridge, place_gauges }
import ../rules/bridges { Bridge }

with test_tabs

fn tips(tab: BrowserTab, text: Str) -> Int { tab.count(css(".square[data-tip='{text}']")) }

// rules/deduction.tests works out these sags by hand.
test "each suspect's square is at the extra sag that it would cause" {
  tab = open_footbridge()
  expect tab.is_visible("With no coins on, all 11 suspects look alike.")
  hang(tab, "CCCCCC")
  place_gauges(tab, "C", "E")
  expect tips(tab, "AB, BC: +8 and +4") == 2 and tips(tab, "CE: +8 and +8") == 1
  expect tab.texts(css("text.name")).has("AB, BC")

  // EG would read +1 and +2, AC +3 and +2, and EF or FG +2 and +4.
  expect tab.is_visible("At worst, this test leaves 2 of 11 suspects.")
  expect tab.count(css(".square.alone")) == 5
  for name in ["AC", "BD", "CE", "DF", "EG"] {
    expect tab.count(css(".alone[data-tip^='{name}:']")) == 1
  }

  expect tab.count(css(".sight")) == 0 and tab.count(css(".square.cleared")) == 0
}

test "a reading crosses off the squares that it misses" {
  tab = open_footbridge()
  measure(tab, "CCCCCC", "C", "E")
  expect tab.is_visible("This reading left 2 of 11 suspects.")
  expect tab.count(css(".square.cleared")) == 9
  expect tab.count(css(".square:not(.cleared)[data-tip^='AB, BC']")) == 2

  tab.click("Lift a coin from C")
  expect tab.count(css(".square")) == 2
  expect tab.is_visible("At worst, this test leaves 2 of 2 suspects.")
}

test "with the gauges changed over, the reading crosses off the same squares" {
  tab = open_footbridge()
  measure(tab, "CCCCCC", "C", "E")
  place_gauges(tab, "E", "C")
  expect tab.is_visible("This reading left 2 of 11 suspects.")
  expect tab.count(css(".square.cleared")) == 9
  expect tab.count(css(".square:not(.cleared)[data-tip='AB, BC: +4 and +8']")) == 2
}

test "figures from two notes get cross hairs, and the forecast promises nothing of them" {
  tab = open_footbridge()
  measure(tab, "CCCCCC", "C", "E")
  measure(tab, "CCCCCC", "D", "C")
  place_gauges(tab, "E", "D")
  expect tab.is_visible("Both figures are known, so this test can't tell you more.")
  expect tips(tab, "AB, BC: +4 and +6") == 2 and tab.count(css(".square")) == 2
  expect tab.count(css(".sight")) == 1 and tab.count(css(".square.cleared")) == 0
}

test "the cross hairs are on the culprit's square, and gauge 1 runs across" {
  tab = open_deal(:footbridge, 3, :reduced)
  measure(tab, "CCCCCC", "C", "E")
  sight = tab.bounding_box(css(".sight rect"))
  for square in tab.bounding_boxes(css(".square:not(.cleared)")) {
    expect square.x.is_near(sight.x, 2.0) and square.y.is_near(sight.y, 2.0)
  }

  above = tab.bounding_box(css(".square[data-tip^='CE']"))
  expect above.x.is_near(sight.x, 2.0) and above.y < sight.y - sight.height
}

fn number_in(tab: BrowserTab, target: Str, name: Str) -> F64 {
  tab.attribute(target, name)?.to_float() else panic("that attribute isn't a number")
}

test "the axes put the reading at +8 across and +4 up" {
  tab = open_footbridge()
  measure(tab, "CCCCCC", "C", "E")
  half = number_in(tab, css(".sight rect"), "width") / 2.0
  across = ["0", "+5"].map(text => number_in(tab, css(".axis.gauge-first text", text: text), "x"))
  up = ["0", "+5"].map(text => number_in(tab, css(".axis.gauge-second text", text: text), "y"))
  x = number_in(tab, css(".sight rect"), "x") + half
  y = number_in(tab, css(".sight rect"), "y") + half
  expect (5.0 * (x - across[0]) / (across[1] - across[0])).is_near(8.0, 0.01)
  expect (5.0 * (y - up[0]) / (up[1] - up[0])).is_near(4.0, 0.01)
}

test "a hint sets up a test that tells the last suspects apart" {
  tab = open_footbridge()
  measure(tab, "CCCCCC", "C", "E")
  tab.click("Hint")
  expect tab.is_visible("This test is sure to find the answer.")
  tab.click("Read the gauges")
  expect tab.is_visible("This reading left 1 of 2 suspects.") and tab.is_disabled("Hint")
}

test "the fish belly's 105 squares have no labels, and the two that a reading leaves do" {
  set_time_limit(120s)
  tab = open_tab("/?bridge=fish_belly&deal=720123")
  measure(tab, "EEEEEE", "C", "G")
  expect tab.count(css(".square")) == 105 and tab.count(css("text.name")) == 0
  expect tab.is_visible("This reading left 2 of 105 suspects.")

  place_gauges(tab, "B", "H")
  expect tab.count(css(".square")) == 2
  expect tab.texts(css("text.name")).sorted() == ["CD+HI", "DE+GI"]
  expect tab.is_visible("This test is sure to find the answer.")
}

test "a strut and its square light up together" {
  tab = open_footbridge()
  hang(tab, "CCCCCC")
  place_gauges(tab, "C", "E")
  tab.hover(css("[data-strut=CE]"))
  expect tab.attribute(css(".square.lit"), "data-tip") == "CE: +8 and +8"
  tab.hover(css(".square[data-tip^='BD']"))
  expect tab.attribute(css(".strut.lit"), "data-strut") == "BD"
}

test "the keyboard finds a strut's square, and a square's struts and figures" {
  tab = open_footbridge()
  hang(tab, "CCCCCC")
  place_gauges(tab, "C", "E")
  tab.hover(css("h1"))
  tab.focus("Replace CE")
  expect tab.count(css(".square.lit[data-tip^='CE:']")) == 1

  // The squares go from left to right, and the forecast is the next stop after its Hint button.
  tab.press_in("Hint", "tab")
  tab.press("right")
  tab.press("home")
  wait(1s)
  expect tab.texts(role(:tooltip)) == ["EG: +1 and +2"]
  expect tab.attribute(css(".strut.lit"), "data-strut") == "EG"

  tab.press("tab")
  expect tab.is_focused("Replace AB")
  tab.focus("Send the cart")
  expect tab.count(css(".lit")) == 0
}

fn lit_struts(tab: BrowserTab, bridge: Bridge) -> List<Text> {
  names = bridge.truss().struts.map(strut => strut.name)
  names.filter(name => tab.count(css(".lit[data-strut={name}]")) == 1)
}

test "the arrow keys visit every square once, and the focus lights up what the pointer does" {
  set_time_limit(120s)
  bridge = each(Bridge.camelback, :fish_belly)
  tab = open_tab("/?bridge={bridge.name}&deal=0")
  hang(tab, "C")
  tab.hover(css("h1"))

  tab.press_in("Hint", "tab")
  var seen = Set<Text>(), squares_seen = 0
  while tab.count(css(".square:focus")) == 1 {
    tip = tab.attribute(css(".square:focus"), "data-tip") else panic("a square has no tip")
    if seen.has(tip) { break }
    seen.add(tip)
    squares_seen += tips(tab, tip)
    lit = lit_struts(tab, bridge)
    expect bridge.truss().struts.all(strut => lit.has(strut.name) or not tip.contains(strut.name))
    tab.press("right")
  }

  expect squares_seen == tab.count(css(".square"))

  for strut in bridge.truss().struts {
    tab.focus("Replace {strut.name}")
    by_keyboard = (lit_struts(tab, bridge), tab.count(css(".square.lit")))
    tab.hover("Replace {strut.name}")
    expect by_keyboard == (lit_struts(tab, bridge), tab.count(css(".square.lit")))
    tab.hover(css("h1"))
  }
}

test "a strut's glow goes out with the square that the pointer was on" {
  tab = open_deal(:footbridge, 3, :reduced)
  measure(tab, "CCCCCC", "C", "E")
  tab.hover(css(".square[data-tip^='BD']"))
  expect tab.attribute(css(".strut.lit"), "data-strut") == "BD"

  // The reading crossed BD off, so another test has no square for it.
  tab.press_in("Hang a coin from C", "backspace")
  tab.hover(css("h1"))
  expect tab.count(css(".lit")) == 0
}

test "nothing stays lit once the pointer has left, whatever a key did meanwhile" {
  set_time_limit(120s)
  pointed_at = each(".square[data-tip^='BD']", "[data-strut=BD]", "[aria-label='Replace BD']")
  pressed = each("Lift all", "Hint", "Send the cart")
  tab = open_deal(:footbridge, 3, :reduced)
  measure(tab, "CCCCCC", "C", "E")
  tab.click("Replace BC")
  tab.hover(css(pointed_at))
  expect tab.attribute(css(".strut.lit"), "data-strut") == "BD"

  tab.press_in(pressed, "enter")
  tab.hover(css("h1"))
  expect tab.count(css(".lit")) == 0
}

test "on a phone, the Hint button says what it costs, with nothing hovered or pressed" {
  tab = open_blank_tab()
  tab.add_touch_screen()
  tab.resize(390, 800)
  tab.visit("/?bridge=footbridge&deal=3")
  expect tab.is_visible("A hint costs a star")
}

test "on any screen, all that a star depends on is said at its button, and in How to play" {
  set_time_limit(120s)
  is_touch = each(false, true)
  tab = open_blank_tab()
  if is_touch { tab.add_touch_screen() }
  tab.visit("/?bridge=viaduct&deal=1")
  costs = [("Hint", "A hint costs a star"), ("Read the gauges", "5 readings left · par is 3")]
  for width in [320, 390, 768, 1000, 1280] {
    tab.resize(width, 800)
    for (name, cost) in costs {
      (button, words) = (tab.bounding_box(name), tab.bounding_box(css("p", text: cost)))
      near = BoundingBox {
        x: button.x - 16.0,
        y: button.y - 16.0,
        width: button.width + 32.0,
        height: button.height + 32.0,
      }

      expect words.overlaps(near) and not words.overlaps(button)
      expect 0.0 <= words.x and words.x + words.width <= F64(width) and words.height >= 12.0
    }
  }

  // A screen reader hears it with the button.
  described_by = tab.attribute("Hint", "aria-describedby") else panic("it has no description")
  expect tab.texts(css("#{described_by}")) == ["A hint costs a star"]

  tab.click("How to play")
  for words in ["A hint costs a star", "par"] { expect tab.has_text(css(".help .stars"), words) }
}

// Reduced motion moves this to Chromium, which lets Tab stop on more than the simulated browser
// does.
test "the forecast is one stop for Tab, even where its squares overlap" {
  set_time_limit(120s)
  tab = open_deal(each(Bridge.footbridge, :viaduct), 0, :reduced)
  hang(tab, "C")
  tab.press_in("Hint", "tab")
  expect tab.count(css(".square:focus:not([aria-hidden=true])")) == 1
  tab.press("tab")
  expect tab.is_focused("Replace AB")
}
