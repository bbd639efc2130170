import test_tabs { BrowserTab, css, wait }
import ../helpers { gauge_joints, hang, open_deal, open_footbridge, place_gauges, stacks }

with test_tabs

fn shape(tab: BrowserTab) -> List<Text?> {
  ["AB", "BD", "CE", "DE", "FG"].map(name => tab.attribute(css("[data-strut={name}]"), "transform"))
}

test "the bridge sags under coins, and is exactly as it was once they're lifted" {
  tab = open_footbridge()
  at_rest = shape(tab)
  hang(tab, "CCCCCC")
  wait(1s)

  // The middle of CE is at rest at 294, and its ends sag by 36.13 and 23.47 marks, at 0.45 a mark.
  expect (at_rest[2] else "").contains(" 294.00)") and (shape(tab)[2] else "").contains(" 307.41)")

  for _ in 0..6 { tab.click("Lift a coin from C") }
  wait(1s)
  expect shape(tab) == at_rest
}

test "a stack that's dragged over another leaves it alone, and joins the one it's dropped on" {
  tab = open_footbridge()
  hang(tab, "CCDF")
  wait(1s)
  tab.hover("Lift a coin from C")
  tab.pointer_down()
  tab.hover("Hang a coin from D")
  expect stacks(tab) == "D3 F1"
  tab.hover("Hang a coin from F")
  tab.pointer_up()
  expect stacks(tab) == "D1 F3"
}

test "a stack that's dragged away and back loses no coin, but the next click lifts one" {
  tab = open_footbridge()
  hang(tab, "CC")
  wait(1s)
  tab.hover("Lift a coin from C")
  tab.pointer_down()
  tab.hover("Hang a coin from E")
  tab.hover("Hang a coin from C")
  tab.pointer_up()
  expect stacks(tab) == "C2"
  tab.click("Lift a coin from C")
  expect stacks(tab) == "C1"
}

test "Escape puts a dragged stack back" {
  tab = open_footbridge()
  hang(tab, "CC")
  wait(1s)
  tab.hover("Lift a coin from C")
  tab.pointer_down()
  tab.hover("Hang a coin from E")
  tab.press("escape")
  tab.hover("Hang a coin from F")
  tab.pointer_up()
  expect stacks(tab) == "C2"
}

test "Escape before a stack has reached another joint loses no coin" {
  tab = open_footbridge()
  hang(tab, "CC")
  wait(1s)
  tab.hover("Lift a coin from C")
  tab.pointer_down()
  tab.press("escape")
  tab.pointer_up()
  expect stacks(tab) == "C2"
}

test "a drag that's called off changes nothing, wherever it had got to, and the next click works" {
  set_time_limit(120s)
  (piece, path) = (each("Lift a coin from C", css(".gauge.gauge-first")), each("", "D", "DC"))
  tab = open_deal(:footbridge, 3, :reduced)
  hang(tab, "CCD")
  place_gauges(tab, "C", "D")
  tab.hover(piece)
  tab.pointer_down()
  for joint in path.chars { tab.hover("Hang a coin from {joint}") }
  tab.press("escape")
  tab.pointer_up()
  expect stacks(tab) == "C2 D1" and gauge_joints(tab) == ["C", "D"]

  tab.click("Lift a coin from C")
  expect stacks(tab) == "C1 D1"
}

test "a gauge is dragged to a joint, but never to a support" {
  tab = open_footbridge()
  place_gauges(tab, "B", "E")
  tab.drag(css(".gauge.gauge-first"), "Hang a coin from D")
  expect gauge_joints(tab) == ["D", "E"]
  tab.drag(css(".gauge.gauge-first"), "Hang a coin from E")
  expect gauge_joints(tab) == ["E", "D"]
  tab.drag(css(".gauge.gauge-second"), css(".pin", text: "G"))
  expect gauge_joints(tab) == ["E", "F"] and stacks(tab) == ""
}

test "a touch that's interrupted puts the gauge back" {
  tab = open_footbridge()
  place_gauges(tab, "B", "E")
  tab.finger_down(css(".gauge.gauge-first"), 20, 20)
  tab.finger_move("Hang a coin from F", 20, 20)
  expect gauge_joints(tab) == ["F", "E"]
  tab.cancel_touch()
  expect gauge_joints(tab) == ["B", "E"]
}

test "the keys hang and lift coins, and place the gauges" {
  tab = open_footbridge()
  for key in ["enter", "space", "enter", "backspace", "2"] {
    tab.press_in("Hang a coin from D", key)
  }

  tab.press_in("Hang a coin from F", "1")
  expect stacks(tab) == "D2" and gauge_joints(tab) == ["F", "D"]
}

test "Delete lifts a coin too, and a joint's keys do nothing with Ctrl or Alt" {
  tab = open_footbridge()
  hang(tab, "CCC")
  for key in ["delete", "ctrl+enter", "alt+backspace", "alt+1"] {
    tab.press_in("Hang a coin from C", key)
    expect stacks(tab) == "C2" and gauge_joints(tab) == ["B", "E"]
  }
}

test "a finger drags a stack, and a second finger doesn't disturb it" {
  tab = open_footbridge()
  hang(tab, "CCC")
  wait(1s)
  tab.finger_down("Lift a coin from C", 20, 40)
  tab.finger_move("Hang a coin from D", 20, 20)
  tab.finger_down(css(".gauge.gauge-first"), 20, 20, finger: 2)
  tab.finger_up(finger: 2)
  tab.finger_move("Hang a coin from F", 20, 20)
  tab.finger_up()
  expect stacks(tab) == "F3" and gauge_joints(tab) == ["B", "E"]
  wait(1s)
  tab.tap("Lift a coin from F")
  expect stacks(tab) == "F2"
}
