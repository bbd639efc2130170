import test_tabs { css, open_blank_tab, open_tab }
import ../helpers { gauge_joints, hang, open_footbridge, place_gauges }

with test_tabs

test "Down skips the other gauge's joint, and picking that joint changes the two over" {
  tab = open_footbridge()
  place_gauges(tab, "B", "D")
  tab.press_in("Gauge 1 on", "down")
  expect gauge_joints(tab) == ["C", "D"]
  tab.press("down")
  expect gauge_joints(tab) == ["E", "D"]
  tab.type("Gauge 1 on", "D")
  expect gauge_joints(tab) == ["D", "E"]
}

test "from anywhere, an arrow takes its own gauge to the next empty joint, and leaves the other" {
  set_time_limit(120s)
  (own, (key, step)) = (each(0, 1), each(("down", 1), ("right", 1), ("up", -1), ("left", -1)))

  // The cantilever has a support in the middle of its letters.
  joints = ["B", "C", "D", "E", "F", "H", "I", "J"]
  tab = open_tab("/?bridge=cantilever&deal=0")
  for parked in ["B", "F", "H", "J"] {
    path = (if step == 1 { joints.map(name => name) } else { joints.reversed() }).filter(
      name => name != parked
    )
    if own == 0 { place_gauges(tab, path[0], parked) } else { place_gauges(tab, parked, path[0]) }

    // The last press is at the end of the list.
    for presses in 1..=path.size {
      tab.press_in("Gauge {own + 1} on", key)
      shown = gauge_joints(tab)
      expect shown[own] == path[min(presses, path.size - 1)] and shown[1 - own] == parked
    }
  }
}

test "on a phone, the first screen has the bridge, Undo and Read, and one screen adds the forecast" {
  set_time_limit(120s)
  tab = open_blank_tab()
  tab.add_touch_screen()
  tab.resize(390, 800)
  tab.visit("/?bridge={each("footbridge", "viaduct")}&deal=3")
  hang(tab, "C")
  for _ in 0..2 {
    (header, bridge) = (tab.bounding_box(css("h1")), tab.bounding_box(css("#scene")))
    (button, chart) = (tab.bounding_box("Read the gauges"), tab.bounding_box(css(".paper")))
    expect header.y >= 0.0 and bridge.y < button.y and button.y + button.height <= 800.0
    (lift, undo) = (tab.bounding_box("Lift all"), tab.bounding_box("Undo"))
    expect bridge.y < undo.y < button.y and undo.y == lift.y
    expect 0.0 < undo.x - (lift.x + lift.width) < 20.0
    expect chart.y + chart.height - bridge.y <= 800.0
    if tab.is_enabled("Read the gauges") { tab.tap("Read the gauges") }
  }
}
