// What the page keeps hidden until it's paid for, and what it doesn't. Each test plays the same
// moves on two deals that hide different faults.
import test_tabs { BrowserTab, css, open_tab }
import ./helpers { hang, joint_place, measure, open_deal, place_gauges }
import ./rules/bridges { Bridge }
import ./rules/helpers as rules_helpers { culprit_of }
import ./rules/puzzle { Puzzle }
import ./rules/survey { Survey }

with test_tabs

// Comparing two deals is only worth anything if their faults really differ.
fn faults_of(bridge: Bridge, seeds: [Int]) -> Text {
  survey = Frozen.of(Survey(bridge))
  seeds.map(seed => survey.name_of(culprit_of(Puzzle.deal(survey, seed)))).join(" ")
}

// The page's words and controls, and all that's drawn of the struts, the dials and the forecast but
// for the bridge's shape. The first line of the screen is left out, since it's the address.
fn all_but_the_shape(tab: BrowserTab, bridge: Bridge) -> List<Text> {
  var shown = copy tab.screen().lines()[1..].map(line => "{line}")
  shown.extend(tab.texts(css("main")))
  for strut in bridge.truss().struts {
    for (part, name) in [("", "class"), ("", "aria-label"), (".tint", "opacity")] {
      shown.push(
        tab.attribute(css("[data-strut={strut.name}] {part}"), name) else panic("no {name}")
      )
    }
  }

  for part in ["first .needle", "first .pointer", "second .needle", "second .pointer"] {
    shown.push(tab.attribute(css(".gauge-{part}"), "style") else panic("no style"))
  }

  for marked in [".square", ".alone", ".square.cleared", ".sight", ".unread", ".tag", ".lit"] {
    shown.push("{tab.count(css(marked))} of {marked}")
  }

  shown
}

// On these two bridges a soft strut changes the forces in the others.
test "before a reading, only the bridge's shape depends on the faults, even after a hint" {
  set_time_limit(120s)
  (bridge, seeds, soft) = each((Bridge.arch, [0, 2], "FH DF"), (Bridge.viaduct, [1, 2], "FG+HI IJ"))

  expect faults_of(bridge, seeds) == soft
  (one, other) = (open_deal(bridge, seeds[0], :reduced), open_deal(bridge, seeds[1], :reduced))
  for tab in [one, other] { hang(tab, "HHHHII") }
  expect all_but_the_shape(one, bridge) == all_but_the_shape(other, bridge)
  expect (joint_place(one, "H") - joint_place(other, "H")).length() > 0.5

  for tab in [one, other] { tab.click("Hint") }
  expect all_but_the_shape(one, bridge) == all_but_the_shape(other, bridge)

  for tab in [one, other] { tab.click("Read the gauges") }
  expect all_but_the_shape(one, bridge) != all_but_the_shape(other, bridge)
}

// AB and BC read alike with the gauges on C and E, and apart with them on B and E.
test "paying for one test shows nothing of another, and a spare doesn't say if it's right" {
  set_time_limit(120s)
  expect faults_of(:footbridge, [3, 4]) == "BC AB"
  (one, other) = (open_deal(:footbridge, 3, :reduced), open_deal(:footbridge, 4, :reduced))
  for tab in [one, other] {
    measure(tab, "CCCCCC", "C", "E")
    place_gauges(tab, "B", "E")
    tab.click("Replace BC")

    // While the pointer is on BC, it's lit in both.
    tab.hover(css("h1"))
  }

  expect all_but_the_shape(one, :footbridge) == all_but_the_shape(other, :footbridge)

  for tab in [one, other] { tab.click("Read the gauges") }
  expect one.is_visible("Only BC fits the readings.")
    and other.is_visible("Only AB fits the readings.")
}
