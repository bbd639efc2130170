// Leaving a round, and coming back to it.
import test_tabs { BrowserTab, css, open_tab, wait }
import ./helpers { gauge_joints, measure, open_footbridge, send_cart, stacks, stars }

with test_tabs

fn notebook(tab: BrowserTab) -> List<Text> { tab.texts(css(".notebook tbody tr")) }

test "a reload keeps the notebook, the coins, the gauges and the spare, and asks nothing" {
  tab = open_footbridge()
  measure(tab, "CCCCCC", "C", "E")
  tab.click("Replace BC")
  tab.reload()
  expect notebook(tab) == ["1 6 on C 36 at C (+8) 23 at E (+4) 2"]
  expect tab.is_visible("Still possible: AB, BC.") and tab.is_visible("3 readings left · par is 2")
  expect stacks(tab) == "C6" and gauge_joints(tab) == ["C", "E"]
  expect tab.texts(css("[aria-pressed=true]")) == ["BC"]
  expect tab.browser_messages().is_empty()
}

test "a hint still costs its star after the tab has been closed" {
  first = open_footbridge()
  first.click("Hint")
  first.click("Read the gauges")
  first.close()

  tab = open_footbridge()
  expect notebook(tab) == ["1 6 on C 13 at B (−2) 23 at E (+4) 1"]
  send_cart(tab, ["BC"])
  expect stars(tab, "Footbridge") == "2 stars"
}

test "a reload while the cart rolls shows how the round ended, and gives no second cart" {
  tab = open_footbridge()
  tab.click("Replace AB")
  tab.click("Send the cart")
  wait(500ms)
  tab.reload()
  expect tab.is_visible("The bridge gave way")
  expect tab.is_visible("BC was soft, and it snapped under the cart.")
  expect tab.is_disabled("Send the cart") and tab.is_disabled("Replace BC")
  expect stars(tab, "Footbridge") == "0 stars"

  // The picture goes straight to the wreck, with the two halves of BC lit.
  wait(100ms)
  expect tab.count(css(".lit[data-strut=BC]")) == 2

  tab.click("Play again")
  expect tab.address().starts_with("/?bridge=footbridge&deal=")
  expect tab.address() != "/?bridge=footbridge&deal=3"
  expect tab.is_visible("4 readings left · par is 2")
}
