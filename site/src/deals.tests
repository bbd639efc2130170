// Which puzzle opens, from the header, the result or an address.
import test_tabs { BrowserTab, open_tab }
import ./helpers { hang, measure, notebook, open_footbridge, send_cart, stacks }

with test_tabs

test "going back to a bridge carries on its round, and another deal has its own notebook" {
  tab = open_footbridge()
  measure(tab, "CCCCCC", "C", "E")
  tab.click("Arch")
  expect tab.address().starts_with("/?bridge=arch&") and notebook(tab).is_empty()
  tab.click("Footbridge")
  expect tab.address() == "/?bridge=footbridge&deal=3"
  expect notebook(tab) == ["1 6 on C 36 at C (+8) 23 at E (+4) 2"] and stacks(tab) == "C6"

  tab.visit("/?bridge=footbridge&deal=4")
  expect tab.is_visible("Each reading is written down here.") and tab.browser_messages().is_empty()
}

// Opens the deal, and takes a hint in it.
fn begin(tab: BrowserTab, bridge: Str, seed: Int) {
  tab.visit("/?bridge={bridge}&deal={seed}")
  tab.click("Hint")
}

test "a bridge goes back to its most recently played round with a reading or a hint, and no cart" {
  set_time_limit(120s)
  tab = open_footbridge()
  for seed in [3, 4, 5, 6] { begin(tab, "footbridge", seed) }

  // Deal 4 is played again, 5 is only looked at, 6 is lost, and 7 gets no further than a coin.
  for (seed, control) in [(4, "Replace AB"), (5, "Footbridge"), (6, "Send the cart")] {
    tab.visit("/?bridge=footbridge&deal={seed}")
    tab.click(control)
  }

  tab.click("Send it")
  tab.visit("/?bridge=footbridge&deal=7")
  hang(tab, "C")
  begin(tab, "arch", 8)

  tab.click("Footbridge")
  expect tab.address() == "/?bridge=footbridge&deal=4"
  for address in ["/?bridge=footbridge", "/"] {
    tab.visit(address)
    expect tab.address() == "/?bridge=footbridge&deal=4"
  }
}

test "an address with no bridge opens the first that has no star, and after the last, a new footbridge" {
  set_time_limit(120s)
  tab = open_tab("/")
  for (deal, soft, next) in [
    ("footbridge&deal=3", "BC", "camelback"),
    ("camelback&deal=0", "EG", "cantilever"),
    ("cantilever&deal=982169", "FG", "arch"),
    ("arch&deal=0", "FH", "fish_belly"),
    ("fish_belly&deal=720123", "CD HI", "viaduct"),
    ("viaduct&deal=54975", "EF", "footbridge"),
  ] {
    tab.visit("/?bridge={deal}")
    send_cart(tab, soft.words().list())
    tab.visit("/")
    expect tab.address().starts_with("/?bridge={next}&deal=")
  }

  expect tab.address() != "/?bridge=footbridge&deal=3"
}

test "a bridge with no such round deals afresh" {
  tab = open_footbridge()
  hang(tab, "C")
  tab.click("Arch")
  tab.click("Footbridge")
  expect tab.address() != "/?bridge=footbridge&deal=3" and stacks(tab) == ""
}

test "a bridge passes over a round that the rules couldn't have produced" {
  tab = open_footbridge()
  for seed in [3, 4] { begin(tab, "footbridge", seed) }
  tab.click("Replace BC")
  saved = tab.stored(:unsent, saves.key) else ""
  tab.store(:unsent, saves.key, saved.replace(`"replaced":[6]`, `"replaced":[6,7]`))
  tab.visit("/?bridge=footbridge")
  expect tab.address() == "/?bridge=footbridge&deal=3"
}

test "Next bridge goes back to an unfinished round, and Play again doesn't" {
  tab = open_footbridge()
  for bridge in ["camelback", "footbridge"] { begin(tab, bridge, 4) }
  tab.visit("/?bridge=footbridge&deal=3")
  send_cart(tab, ["BC"])
  tab.click("Next bridge")
  expect tab.address() == "/?bridge=camelback&deal=4"

  tab.visit("/?bridge=footbridge&deal=3")
  tab.click("Play again")
  expect tab.address().starts_with("/?bridge=footbridge&deal=") and stacks(tab) == ""
}
