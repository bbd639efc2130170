// Steps that the page's tests share.
import test_tabs { BrowserTab, css, open_tab, wait }
import ./rules/bridges { Bridge }
import ./rules/vector { Vector }
import ./saves
import ./scene/stage

// The footbridge, with BC soft.
pub fn open_footbridge() -> BrowserTab { open_tab("/?bridge=footbridge&deal=3") }

// With reduced motion the bridge takes each new shape at once. Only Chromium has that, so it also
// moves a test there.
pub type Motion = full | reduced

pub fn open_deal(bridge: Bridge, seed: Int, motion: Motion) -> BrowserTab {
  tab = open_tab("/?bridge={bridge.name}&deal={seed}")
  tab.set_reduced_motion(motion == :reduced)
  tab
}

// Hangs one coin for each letter. It uses the keyboard, since a click in the picture has a place,
// and so would move the test to Chromium.
pub fn hang(tab: BrowserTab, joints: Str) {
  for joint in joints.chars { tab.press_in("Hang a coin from {joint}", "enter") }
}

pub fn place_gauges(tab: BrowserTab, first: Str, second: Str) {
  tab.type("Gauge 1 on", first)
  tab.type("Gauge 2 on", second)
}

pub fn gauge_joints(tab: BrowserTab) -> List<Text> { tab.texts(css(".instrument option:checked")) }

// The coins, such as "C2 E1".
pub fn stacks(tab: BrowserTab) -> Text {
  names = tab.texts(css("g:has(> g > .stack-of-coins) > .pin text"))
  counts = tab.texts(css(".stack-of-coins .count"))
  List.filled_by(names.size, i => "{names[i]}{counts[i]}").join(" ")
}

// The struts that have a spare. Their buttons are pressed too, unless the pencil is out, when a
// pressed button stands for a mark.
pub fn spares(tab: BrowserTab) -> List<Text> {
  fitted = tab.texts(css(".strut-chip.replaced"))
  if tab.count(css("[aria-label='Struts to mark']")) == 0 {
    expect tab.texts(css(".strut-chip[aria-pressed=true]")) == fitted
  }

  fitted
}

pub const footbridge_struts = "AB AC BC BD CD CE DE DF EF EG FG"

// The struts that have each color, such as "AB BC".
pub data Colors { stretched: Text = "", squeezed: Text = "", spared: Text = "" }

pub fn colors(tab: BrowserTab, struts: Str = footbridge_struts) -> Colors {
  names = struts.words().list()
  found = ["stretched", "squeezed", "spared"].map(work => {
    names.filter(name => tab.count(css(".{work}[data-strut={name}]")) == 1).join(" ")
  })

  Colors { stretched: found[0], squeezed: found[1], spared: found[2] }
}

pub fn notebook(tab: BrowserTab) -> List<Text> { tab.texts(css(".notebook tbody tr")) }

// What the header says of the bridge, such as "2 stars".
pub fn stars(tab: BrowserTab, bridge: Str) -> Text? {
  tab.attribute(css("nav [aria-label={bridge}]"), "aria-description")
}

// Sets up a test from scratch, and reads it.
pub fn measure(tab: BrowserTab, joints: Str, first: Str, second: Str) {
  if tab.is_enabled("Lift all") { tab.click("Lift all") }
  hang(tab, joints)
  place_gauges(tab, first, second)
  tab.click("Read the gauges")
}

// Replaces the struts, sends the cart, and waits for the end.
pub fn send_cart(tab: BrowserTab, struts: [Str]) {
  for name in struts { tab.click("Replace {name}") }
  tab.set_frame_rate(5)
  tab.click("Send the cart")
  wait(9s)
}

// The origin and the angle in a transform such as "translate(3 4) rotate(90)".
pub fn placing_of(tab: BrowserTab, target: Str) -> (Vector, F64) {
  transform = tab.attribute(target, "transform") else panic("that has no transform")
  numbers =
    transform.replace("(", " ").replace(")", " ").words().list().filter_map(word => word.to_float())
  (Vector { x: numbers[0], y: numbers[1] }, numbers.get(2) else 0.0)
}

// Where the joint with this letter is drawn.
pub fn joint_place(tab: BrowserTab, name: Str) -> Vector {
  is_hook = tab.count("Hang a coin from {name}") == 1
  target = if is_hook {
    css("g:has(> [aria-label='Hang a coin from {name}'])")
  } else {
    css("g:has(> .bearing)", text: name)
  }

  placing_of(tab, target).0
}

// The target's middle in the picture's units, or else the point that's `pixels` from there.
pub fn spot_of(tab: BrowserTab, target: Str, pixels: Vector = Vector {}) -> Vector {
  (scene, box) = (tab.bounding_box(css("#scene")), tab.bounding_box(target))
  middle = Vector { x: box.x + box.width / 2.0 - scene.x, y: box.y + box.height / 2.0 - scene.y }
  (middle + pixels) * (stage.width / scene.width)
}

// Picks Solo on the footbridge's deal 3, and takes the reading that AB and BC both fit.
pub fn open_solo() -> BrowserTab {
  tab = open_footbridge()
  tab.click("Solo")
  measure(tab, "CCCCCC", "C", "E")
  tab
}

pub type WayOut = reload | close | other_deal | other_address | other_bridge | hide

// Leaves a round on the footbridge.
pub fn leave(tab: BrowserTab, way_out: WayOut) {
  match way_out {
    :reload => tab.reload()
    :close => tab.close()
    :other_deal => {
      tab.visit("/?bridge=footbridge&deal=4")
      tab.click("Hang a coin from B")
    }
    :other_address => tab.visit("/?bridge=arch")
    :other_bridge => tab.click("Arch")
    :hide => tab.hide()
  }
}

// Gives the tab what another browser has saved, as if it had slept while another tab did that.
pub fn sleep_through(tab: BrowserTab, elsewhere: BrowserTab) {
  tab.store(:unsent, saves.key, elsewhere.stored(:unsent, saves.key), is_heard: false)
}

// Names each of the theories, such as "BC CD+HI".
pub fn name_theories(tab: BrowserTab, names: Str) {
  for name in names.words() {
    (first, second) = name.cut('+')
    tab.type("Theory's strut", first)
    if second is some(strut) { tab.type("Second strut", "+ {strut}") }
    tab.click("Name theory")
  }
}

pub fn theories(tab: BrowserTab) -> List<Text> { tab.texts(css(".theory")) }
