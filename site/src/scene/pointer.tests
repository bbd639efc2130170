// Clicks in one place, while the bridge bends under the pointer.
import test_tabs { BrowserTab, css, open_tab, wait }
import ../helpers { Motion, gauge_joints, hang, open_deal, send_cart, spares, spot_of, stacks }
import ../rules/vector { Vector }

with test_tabs

type Pointer = mouse | finger

fn head_of(joint: Str) -> Text { css("[aria-label='Hang a coin from {joint}'] .head") }

// Clicks whatever is at the spot, every half a second.
fn click_at(tab: BrowserTab, pointer: Pointer, spot: Vector, times: Int = 1) {
  tab.set_frame_rate(10)
  if pointer == :mouse { tab.point_at(css("#scene"), spot.x, spot.y) }
  for _ in 0..times {
    match pointer {
      :mouse => {
        tab.pointer_down()
        tab.pointer_up()
      }
      :finger => {
        tab.finger_down(css("#scene"), spot.x, spot.y)
        tab.finger_up()
      }
    }

    wait(500ms)
  }
}

test "seven clicks on the arch's G hang six coins, each a move, and leave the spare alone" {
  set_time_limit(120s)
  tab = open_deal(:arch, 0, each(Motion.all))
  tab.click("Replace FH")
  click_at(tab, :mouse, spot_of(tab, head_of("G")), times: 7)
  expect stacks(tab) == "G6" and spares(tab) == ["FH"]
  expect tab.is_visible("All six coins are hanging. Lift one first.")

  tab.click("Undo")
  expect stacks(tab) == "G5"
  send_cart(tab, [])
  expect tab.is_visible("The cart is safely across")
}

test "six clicks on the camelback's stack lift it, and a click on a strut then goes there" {
  set_time_limit(120s)
  tab = open_deal(:camelback, 1, each(Motion.all))
  tab.click("Replace FG")
  hang(tab, "DDDDDD")
  wait(1s)
  click_at(tab, :mouse, spot_of(tab, css(".count")), times: 6)
  expect stacks(tab) == "" and spares(tab) == ["FG"]

  click_at(tab, :mouse, spot_of(tab, css("[data-strut=DG]")))
  expect spares(tab) == ["DG"]
}

test "six clicks or taps on the viaduct's I hang six coins, though a gauge sinks under them" {
  set_time_limit(120s)
  pointer = each(Pointer.all)
  tab = open_deal(:viaduct, 1, each(Motion.all))
  if pointer == :finger { tab.resize(390, 800) }
  click_at(tab, pointer, spot_of(tab, head_of("I")), times: 6)
  expect stacks(tab) == "I6" and gauge_joints(tab) == ["B", "I"]
}

// Hangs five coins on the arch's G, which leaves GH at the spot that was clicked.
fn load_the_arch(tab: BrowserTab) -> Vector {
  spot = spot_of(tab, head_of("G"))
  click_at(tab, :mouse, spot, times: 5)
  expect stacks(tab) == "G5" and spares(tab).is_empty()
  spot
}

test "a sixth click that's 7 px from the others hangs a coin, and one that's 9 px away fits a spare" {
  set_time_limit(120s)
  (pixels, coins, fitted) = each((7.0, "G6", ""), (9.0, "G5", "GH"))
  tab = open_deal(:arch, 0, :reduced)
  beside = spot_of(tab, head_of("G"), pixels: Vector { x: pixels })
  _ = load_the_arch(tab)
  click_at(tab, :mouse, beside)
  expect stacks(tab) == coins and spares(tab).join(" ") == fitted
}

test "on the narrowest phone, a tap on the coin that was just hung lifts it" {
  set_time_limit(120s)
  tab = open_deal(:footbridge, 3, :reduced)
  tab.resize(320, 800)
  click_at(tab, :finger, spot_of(tab, head_of("C")))
  expect stacks(tab) == "C1"
  click_at(tab, :finger, spot_of(tab, css(".coin")))
  expect stacks(tab) == "" and spares(tab).is_empty()
}

type Detour = in_the_picture | out_of_it | tap_elsewhere

test "once the player has pointed elsewhere, a click in the old place goes to what's there now" {
  set_time_limit(120s)
  tab = open_deal(:arch, 0, :reduced)
  spot = load_the_arch(tab)
  match each(Detour.all) {
    :in_the_picture => tab.point_at(css("#scene"), spot.x + 15.0, spot.y)
    :out_of_it => tab.hover(css("h1"))
    :tap_elsewhere => tab.tap(css("h1"))
  }

  click_at(tab, :mouse, spot)
  expect stacks(tab) == "G5" and spares(tab) == ["GH"]
}

test "scrolling under a resting pointer is pointing elsewhere" {
  set_time_limit(120s)
  tab = open_deal(:arch, 0, :reduced)
  _ = load_the_arch(tab)
  tab.scroll_by(css("#scene"), 0.0, 100.0)
  wait(1s)
  tab.pointer_down()
  tab.pointer_up()
  expect stacks(tab) == "G5"
}

test "clicks in one place outlast Ctrl+Z, but not the puzzle" {
  set_time_limit(120s)
  tab = open_deal(:arch, 0, :reduced)
  spot = load_the_arch(tab)
  tab.press("ctrl+z")
  expect stacks(tab) == "G4"
  click_at(tab, :mouse, spot, times: 2)
  expect stacks(tab) == "G6" and spares(tab).is_empty()

  tab.press_in("Footbridge", "enter")
  wait(1s)
  click_at(tab, :mouse, spot)
  expect stacks(tab) == "" and tab.count(css(".strut")) == 11
}

test "once a stack is gone, a later click in its place goes to the strut there" {
  set_time_limit(120s)
  tab = open_deal(:camelback, 1, :reduced)
  hang(tab, "DDDDDD")
  wait(1s)
  click_at(tab, :mouse, spot_of(tab, css(".count")), times: 7)
  expect stacks(tab) == "" and spares(tab) == ["DG"]
}

test "a double click on a last coin doesn't reach the strut behind it" {
  set_time_limit(120s)
  tab = open_deal(:camelback, 1, :reduced)
  hang(tab, "D")
  wait(2s)
  tab.double_click("Lift a coin from D")
  expect stacks(tab) == "" and spares(tab).is_empty()
}

test "a gauge that has sunk under the clicks can be dragged from there, or the drag called off" {
  set_time_limit(120s)
  is_called_off = each(false, true)
  tab = open_deal(:viaduct, 1, :reduced)
  click_at(tab, :mouse, spot_of(tab, head_of("I")), times: 5)
  tab.pointer_down()
  if is_called_off { tab.press("escape") } else { tab.hover("Hang a coin from E") }
  tab.pointer_up()
  expect stacks(tab) == "I5" and gauge_joints(tab) == ["B", if is_called_off { "I" } else { "E" }]
}
