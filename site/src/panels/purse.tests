import test_tabs { BrowserTab, css, open_tab }
import ../helpers {
  Colors, colors, gauge_joints, hang, joint_place, open_deal, open_footbridge, place_gauges, stacks,
}

with test_tabs

fn legend(tab: BrowserTab) -> Text { tab.texts(css(".whose")).join("") }

test "a gauge's colors are those of six coins on its joint, and cost and move nothing" {
  tab = open_deal(:footbridge, 3, :reduced)
  hang(tab, "CCCCCC")
  place_gauges(tab, "B", "E")
  bent = joint_place(tab, "C")
  expect colors(tab, "AB BC") == Colors { squeezed: "AB", stretched: "BC" }
  expect legend(tab) == "The coins' colors, in a sound bridge"

  tab.click("Gauge 1")
  expect colors(tab, "AB BC") == Colors { squeezed: "AB BC" }
  expect tab.attribute(css("[data-strut=BD]"), "aria-label") == "Strut BD, squeezed by 3.0 coins"
  expect legend(tab) == "Gauge 1's colors, as for six coins on B"
  expect stacks(tab) == "C6" and gauge_joints(tab) == ["B", "E"] and joint_place(tab, "C") == bent
  expect tab.is_visible("4 readings left · par is 2")

  tab.click("Gauge 2")
  expect colors(tab, "CD DE") == Colors { squeezed: "CD", stretched: "DE" }
  tab.type("Gauge 2 on", "C")
  expect colors(tab, "CD DE") == Colors { stretched: "CD", squeezed: "DE" }
  expect legend(tab) == "Gauge 2's colors, as for six coins on C"
}

test "the arrow keys choose whose colors show, and another round starts with the coins'" {
  tab = open_footbridge()
  tab.resize(390, 800)
  tab.press_in("Coins", "right")
  expect tab.is_checked("Gauge 1") and tab.is_visible("Gauge 1's colors, as for six coins on B")
  tab.click("Arch")
  expect tab.is_checked("Coins") and tab.count(css(".strut.spared")) == 17
}

test "the cart has its own colors, whoever's were showing" {
  tab = open_footbridge()
  tab.click("Gauge 1")
  tab.click("Replace BC")
  tab.click("Send the cart")
  expect legend(tab) == "The cart's colors, in a sound bridge" and not tab.is_visible("Gauge 1")
}

test "the example in How to play is what the footbridge does" {
  tab = open_footbridge()
  hang(tab, "CCCEEE")
  expect colors(tab, "AB BC CD") == Colors { squeezed: "AB", stretched: "BC", spared: "CD" }
  tab.click("Gauge 1")
  expect colors(tab, "AB BC") == Colors { squeezed: "AB BC" }

  tips = ["AB: +8 and", "BC: −2 and", "CD, DE: 0 and"]
  for tip in tips { expect tab.count(css(".square[data-tip^='{tip}']")) > 0 }
  tab.click("How to play")
  for words in ["three coins on C and three on E", "8 marks more", "2 marks less"] {
    expect tab.has_text(css(".help"), words)
  }
}
