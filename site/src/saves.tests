import test_tabs { TabStorageArea, css, open_tab }
import ./helpers { hang, measure, open_footbridge, open_solo, send_cart, stacks, stars }

with test_tabs

test "the 50 puzzles that were most recently played are kept, and looking isn't playing" {
  set_time_limit(5m)
  tab = open_footbridge()
  send_cart(tab, ["BC"])

  // Deal 4 is the second to be played, but it's played again before deals 3 and 5 drop out.
  for seed in List.filled_by(49, i => i + 4) + [4, 53, 54] {
    tab.visit("/?bridge=footbridge&deal={seed}")
    hang(tab, "C")
  }

  for (seed, coins) in [(99, ""), (5, ""), (6, "C1"), (4, "C2"), (54, "C1"), (3, "")] {
    tab.visit("/?bridge=footbridge&deal={seed}")
    expect stacks(tab) == coins
  }

  expect tab.is_enabled("Send the cart") and stars(tab, "Footbridge") == "3 stars"
}

test "two bridges' deals with the same number are different puzzles" {
  tab = open_footbridge()
  tab.click("Replace BC")
  tab.visit("/?bridge=camelback&deal=3")
  expect tab.count(css(".splint")) == 0
  hang(tab, "C")
  tab.visit("/?bridge=footbridge&deal=3")
  expect tab.count(css(".splint")) == 1
}

test "a saved round that makes no sense starts over, and the others carry on" {
  set_time_limit(120s)

  // The first can't be read, and the others are refused by the rules.
  (right, wrong) = each(
    ("[0,0,6,0,0,0,0]", "[0,0,7,0,0,0,0]"),
    ("[0,0,6,0,0,0,0]", "[6,0,0,0,0,0,0]"),
    (`"replaced":[6]`, `"replaced":[66]`),
  )

  tab = open_tab("/?bridge=footbridge&deal=4")
  hang(tab, "D")
  tab.visit("/?bridge=footbridge&deal=3")
  measure(tab, "CCCCCC", "C", "E")
  tab.click("Replace BC")
  tab.store(:unsent, key, (tab.stored(:unsent, key) else "").replace(right, wrong), is_heard: false)

  tab.reload()
  expect tab.is_visible("4 readings left · par is 2") and stacks(tab) == ""
  hang(tab, "B")
  tab.reload()
  expect stacks(tab) == "B1"
  tab.visit("/?bridge=footbridge&deal=4")
  expect stacks(tab) == "D1"
}

test "saved text that isn't a list of rounds is ignored" {
  tab = open_footbridge()
  tab.store(:unsent, key, each("", "[", "null", "7", `[null,{},[]]`))
  tab.reload()
  hang(tab, "C")
  tab.reload()
  expect stacks(tab) == "C1"
}

test "the way, the round and what it wins are all saved where a killed browser can't lose them" {
  set_time_limit(120s)
  tab = open_solo()
  send_cart(tab, ["BC"])
  for other in [TabStorageArea.local, :session, :device, :tab] {
    expect tab.stored_keys(other) == []
  }

  expect tab.stored_keys(:unsent) == ["soft-strut-progress", key, "soft-strut-way"]
}
