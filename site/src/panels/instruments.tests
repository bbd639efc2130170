import test_tabs
import ../helpers { gauge_joints, open_footbridge, place_gauges }

with test_tabs

test "Down skips the other gauge's joint, and picking that joint changes the two over" {
  tab = open_footbridge()
  place_gauges(tab, "B", "D")
  tab.press_in("Gauge 1 on", "down")
  expect gauge_joints(tab) == ["C", "D"]
  tab.press("down")
  expect gauge_joints(tab) == ["E", "D"]
  tab.type("Gauge 1 on", "D")
  expect gauge_joints(tab) == ["D", "E"]
}
