// No claim can say what a view draws, so these read each bridge's picture back.
import test_tabs { BrowserTab, css, open_tab }
import ../helpers { hang, joint_place, open_deal, place_gauges, placing_of }
import ../rules/bridges { Bridge }
import ../rules/framework { Framework }
import ../rules/helpers as rules_helpers { soft_struts_of }
import ../rules/puzzle { Puzzle }
import ../rules/survey { Survey }
import ../rules/truss { Truss }
import ../rules/vector { Vector }

with test_tabs

// Expects each joint to be at 40 units for each of the truss's, and 0.45 for each mark that it has
// moved, with each strut between its own two joints. The first joint's place at rest is `origin`.
fn expect_shape(tab: BrowserTab, truss: Truss, origin: Vector, movements: [Vector]) {
  places = truss.joints.map(joint => joint_place(tab, joint.name))
  for i, joint in truss.joints {
    offset = (joint.place - truss.joints[0].place) * 40.0 + movements[i] * 0.45
    expect (places[i] - origin - Vector { x: offset.x, y: -offset.y }).length() < 0.02
  }

  expect tab.count(css(".strut")) == truss.struts.size
  for strut in truss.struts {
    (from, to) = (places[strut.from], places[strut.to])
    (middle, degrees) = placing_of(tab, css("[data-strut={strut.name}]"))
    length = tab.attribute(css("[data-strut={strut.name}] .wood"), "width")?.to_float() else 0.0
    expect (middle - (from + to) / 2.0).length() < 0.02
    expect degrees.is_near((to - from).degrees(), 0.02)
      and length.is_near((to - from).length(), 0.02)
  }
}

test "the picture is the surveyed truss, bends by its real faults, and comes back to rest" {
  set_time_limit(120s)
  bridge = each(Bridge.all)
  puzzle = Puzzle.deal(Frozen.of(Survey(bridge)), 0)
  truss = puzzle.survey.truss
  tab = open_deal(bridge, 0, :reduced)
  origin = joint_place(tab, "A")
  at_rest = List.filled(truss.joints.size, Vector {})
  expect_shape(tab, truss, origin, at_rest)

  // C and E are free on every bridge.
  hang(tab, "CEE")
  var weights = List.filled(truss.joints.size, 0.0)
  (weights[2], weights[4]) = (1.0, 2.0)
  expect_shape(tab, truss, origin, Framework(truss, soft_struts_of(puzzle)).movements(weights))

  tab.click("Lift all")
  expect_shape(tab, truss, origin, at_rest)
}

table free_joints_of(bridge: Bridge) -> Str {
  :footbridge => "BCDEF"
  :camelback  => "BCDEFGHI"
  :cantilever => "BCDEFHIJ"
  :arch       => "CDEFGHI"
  :fish_belly => "BCDEFGH"
  :viaduct    => "BCDEFGHIJ"
}

test "coins and gauges are offered every joint but the supports" {
  bridge = each(Bridge.all)
  tab = open_deal(bridge, 0, :reduced)
  expect tab.texts(css(".pin[role=button]")).join("") == free_joints_of(bridge)
  for gauge in ["first", "second"] {
    expect tab.texts(css(".gauge-{gauge} option")).join("") == free_joints_of(bridge)
  }
}

test "the coins and gauges are drawn on their own joints" {
  tab = open_deal(:cantilever, 0, :reduced)
  hang(tab, "JCJ")
  place_gauges(tab, "H", "D")
  expect placing_of(tab, css("g:has(> .gauge.gauge-first)")).0 == joint_place(tab, "H")
  expect placing_of(tab, css("g:has(> .gauge.gauge-second)")).0 == joint_place(tab, "D")
  for (joint, count) in [("C", 1), ("J", 2)] {
    expect tab.count(css("g:has(> [aria-label='Hang a coin from {joint}']) .coin")) == count
  }
}

// The cantilever's roller, G, is in the middle, with free joints all round it.
test "a stack that's dropped on a support lands on a free joint instead" {
  tab = open_deal(:cantilever, 0, :reduced)
  hang(tab, "CC")
  tab.drag("Lift a coin from C", css(".pin", text: "G"))
  expect tab.count("Lift a coin from C") == 0 and tab.count(css(".coin")) == 2
}

test "on a phone, a coin can be lifted from over a gauge" {
  tab = open_deal(:camelback, 0, :reduced)
  tab.resize(390, 800)
  hang(tab, "B")
  place_gauges(tab, "C", "H")
  tab.tap("Lift a coin from B")
  expect tab.count(css(".coin")) == 0
}

// The whole purse hangs lowest, and a phone has the largest pieces.
test "wherever they are, a gauge's case is clear of the coins, and both can be reached" {
  set_time_limit(120s)
  bridge = each(Bridge.all)
  tab = open_deal(bridge, 0, :reduced)
  tab.resize(390, 800)
  truss = bridge.truss()
  joints = truss.free_joints().map(joint => truss.joints[joint])
  for loaded in joints {
    // Pieces that are three of the truss's units apart from side to side can't meet.
    below = joints.filter(other => {
      other.place.y < loaded.place.y and (other.place.x - loaded.place.x).abs() < 3.0
    })

    if below.is_empty() { continue }
    hang(tab, loaded.name.repeat(6))
    for watched in below {
      tab.type("Gauge 1 on", watched.name)
      case = tab.bounding_box(css(".gauge-first .case"))
      expect not tab.bounding_boxes(css(".coin")).any(coin => coin.overlaps(case))
      expect not tab.bounding_box(css(".count")).overlaps(case)
      tab.hover(css(".gauge.gauge-first"))
      tab.hover("Lift a coin from {loaded.name}")
    }

    tab.click("Lift all")
  }
}

// A mark takes the same room as a tag, and a solo round can have one on every strut.
test "on a phone, no tag or mark covers a stack's count" {
  set_time_limit(120s)
  bridge = each(Bridge.all)
  tab = open_deal(bridge, 0, :reduced)
  tab.resize(390, 800)
  for control in ["Solo", "Suspect"] { tab.click(control) }
  for strut in bridge.truss().struts { tab.click("Mark {strut.name} suspect") }
  for joint in free_joints_of(bridge).chars {
    hang(tab, "{joint}")
    (count, marks) = (tab.bounding_box(css(".count")), tab.bounding_boxes(css(".penciled")))
    expect marks.size == bridge.truss().struts.size and not marks.any(mark => mark.overlaps(count))
    tab.click("Lift all")
  }
}

test "a stack's count is on its disk, where it would fall on a strut" {
  set_time_limit(120s)
  (bridge, coins) =
    each((Bridge.viaduct, "DD"), (Bridge.viaduct, "FFFFFF"), (Bridge.camelback, "B"))
  tab = open_deal(bridge, 0, :reduced)
  hang(tab, coins)
  (disk, count) = (tab.bounding_box(css(".count-disk")), tab.bounding_box(css(".count")))
  expect disk.x < count.x and count.x + count.width < disk.x + disk.width
  expect disk.y < count.y + count.height / 2.0 < disk.y + disk.height
}
