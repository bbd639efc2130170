// Clicks in one place, while the bridge bends under the pointer.
import test_tabs { BrowserTab, css, open_tab, wait }
import ../helpers { gauge_joints, hang, send_cart, spot_of, stacks }
import ../rules/vector { Vector }

with test_tabs

type Pointer = mouse | finger

fn open_deal(bridge: Str, seed: Int, pointer: Pointer, is_still: Bool) -> BrowserTab {
  tab = open_tab("/?bridge={bridge}&deal={seed}")
  if pointer == :finger { tab.resize(390, 800) }
  tab.set_reduced_motion(is_still)
  tab.set_frame_rate(10)
  tab
}

fn head_of(joint: Str) -> Text { css("[aria-label='Hang a coin from {joint}'] .head") }
fn spares(tab: BrowserTab) -> List<Text> { tab.texts(css(".strut-chip[aria-pressed=true]")) }

// Clicks whatever is at the spot, every half a second.
fn click_at(tab: BrowserTab, pointer: Pointer, spot: Vector, times: Int = 1) {
  if pointer == :mouse { tab.point_at(css("#scene"), spot.x, spot.y) }
  for _ in 0..times {
    match pointer {
      :mouse => {
        tab.pointer_down()
        tab.pointer_up()
      }
      :finger => {
        tab.finger_down(css("#scene"), spot.x, spot.y)
        tab.finger_up()
      }
    }

    wait(500ms)
  }
}

test "seven clicks on the arch's G hang six coins, each a move, and leave the spare alone" {
  set_time_limit(120s)
  tab = open_deal("arch", 0, :mouse, each(false, true))
  tab.click("Replace FH")
  click_at(tab, :mouse, spot_of(tab, head_of("G")), times: 7)
  expect stacks(tab) == "G6" and spares(tab) == ["FH"]
  expect tab.is_visible("All six coins are hanging. Lift one first.")

  tab.click("Undo")
  expect stacks(tab) == "G5"
  send_cart(tab, [])
  expect tab.is_visible("The cart is safely across")
}

test "six clicks on the camelback's stack lift it, and a click on a strut then goes there" {
  set_time_limit(120s)
  tab = open_deal("camelback", 1, :mouse, each(false, true))
  tab.click("Replace FG")
  hang(tab, "DDDDDD")
  wait(1s)
  click_at(tab, :mouse, spot_of(tab, css(".count")), times: 6)
  expect stacks(tab) == "" and spares(tab) == ["FG"]

  click_at(tab, :mouse, spot_of(tab, css("[data-strut=DG]")))
  expect spares(tab) == ["DG"]
}

test "six clicks or taps on the viaduct's I hang six coins, though a gauge sinks under them" {
  set_time_limit(120s)
  pointer = each(Pointer.all)
  tab = open_deal("viaduct", 1, pointer, each(false, true))
  click_at(tab, pointer, spot_of(tab, head_of("I")), times: 6)
  expect stacks(tab) == "I6" and gauge_joints(tab) == ["B", "I"]
}
