import test_tabs { BrowserTab, TabStorageArea, css, open_tab, wait }
import ./helpers {
  WayOut, leave, measure, name_theories, notebook, open_footbridge, open_solo, send_cart, stars,
}

with test_tabs

test "stars are kept, a worse round doesn't lower them, and a visit starts at the next bridge" {
  tab = open_footbridge()
  send_cart(tab, ["BC"])
  expect stars(tab, "Footbridge") == "3 stars" and stars(tab, "Arch") == "0 stars"
  expect tab.texts(css("[aria-current] .won")) == ["★★★"]

  // In this deal AB is soft.
  again = open_tab("/?bridge=footbridge&deal=4")
  send_cart(again, ["BC"])
  expect stars(again, "Footbridge") == "3 stars"
  expect open_tab("/").address().starts_with("/?bridge=camelback&")
}

test "stars don't give the ending away, and aren't lost by leaving early" {
  tab = open_footbridge()
  tab.click("Replace BC")
  tab.click("Send the cart")
  wait(200ms)
  expect stars(tab, "Footbridge") == "0 stars"
  tab.click("Arch")
  expect stars(tab, "Footbridge") == "3 stars" and stars(tab, "Arch") == "0 stars"
}

test "while the cart is rolling, the bridge shows the stars that it had" {
  first = open_footbridge()
  first.click("Hint")
  send_cart(first, ["BC"])

  tab = open_tab("/?bridge=footbridge&deal=4")
  tab.click("Replace AB")
  tab.click("Send the cart")
  wait(200ms)
  expect stars(tab, "Footbridge") == "2 stars" and stars(tab, "Arch") == "0 stars"
  wait(9s)
  expect stars(tab, "Footbridge") == "3 stars"
}

test "a reload while the cart is rolling keeps the stars" {
  tab = open_footbridge()
  tab.click("Replace BC")
  tab.click("Send the cart")
  wait(2s)
  tab.reload()
  expect stars(tab, "Footbridge") == "3 stars"
}

test "once the cart is sent, its stars are kept, however and whenever the player leaves" {
  set_time_limit(120s)
  (way_out, delay) = (each(WayOut.all), each(0s, 2s, 9s))
  tab = open_footbridge()
  tab.set_frame_rate(5)
  tab.click("Hint")
  tab.click("Replace BC")
  tab.click("Send the cart")
  wait(delay)
  leave(tab, way_out)

  later = open_tab("/")
  expect stars(later, "Footbridge") == "2 stars" and stars(later, "Arch") == "0 stars"
}

fn lose_honors(tab: BrowserTab) {
  for area in [TabStorageArea.local, :unsent] {
    tab.store(area, "soft-strut-progress", none, is_heard: false)
  }
}

test "stars that the browser has lost come back with their round" {
  tab = open_footbridge()
  send_cart(tab, ["BC"])
  lose_honors(tab)
  tab.reload()
  expect stars(tab, "Footbridge") == "3 stars"
}

test "two tabs keep each other's stars" {
  (first, second) = (open_footbridge(), open_tab("/?bridge=arch&deal=0"))
  send_cart(first, ["BC"])
  send_cart(second, ["FH"])
  expect stars(first, "Footbridge") == "3 stars" and stars(first, "Arch") == "3 stars"
}

test "saved stars that make no sense are ignored" {
  tab = open_footbridge()
  tab.store(each(TabStorageArea.local, :unsent), "soft-strut-progress", `{"best":{"footbridge":9}}`)
  tab.reload()
  expect stars(tab, "Footbridge") == "0 stars"
}

fn open_solved() -> BrowserTab {
  tab = open_solo()
  name_theories(tab, "BD AB BC")
  measure(tab, "CCCCCC", "B", "E")
  tab.click("Replace BC")
  tab
}

test "a medal doesn't show until the cart is across, and a reload or a worse round keeps it" {
  set_time_limit(120s)
  tab = open_solved()
  tab.set_frame_rate(5)
  tab.click("Send the cart")
  wait(2s)
  expect stars(tab, "Footbridge") == "0 stars" and tab.count(css(".medal")) == 0
  wait(7s)
  expect stars(tab, "Footbridge") == "3 stars and the medal" and tab.is_visible("Medal earned")
  expect tab.count(css("nav .medal")) == 1 and tab.count(css("[aria-current] .medal")) == 1

  tab.reload()
  expect stars(tab, "Footbridge") == "3 stars and the medal" and tab.is_visible("Medal earned")
  tab.visit("/?bridge=footbridge&deal=4")
  send_cart(tab, ["BC"])
  expect stars(tab, "Footbridge") == "3 stars and the medal" and tab.is_visible("No medal")
}

test "a medal isn't lost by leaving while the cart rolls" {
  tab = open_solved()
  tab.click("Send the cart")
  tab.close()
  expect stars(open_tab("/"), "Footbridge") == "3 stars and the medal"
}

test "stars that were saved before there were medals stay, and a lost medal comes back with its round" {
  tab = open_solved()
  send_cart(tab, [])
  lose_honors(tab)
  tab.store(:local, "soft-strut-progress", `{"best":{"footbridge":3,"arch":2}}`, is_heard: false)
  tab.reload()
  expect stars(tab, "Footbridge") == "3 stars and the medal" and stars(tab, "Arch") == "2 stars"
}

test "a kept round gives back the stars and the medal that were lost, whichever puzzle is opened" {
  set_time_limit(120s)
  tab = open_solved()
  send_cart(tab, [])
  for (address, strut) in [("/?bridge=arch&deal=0", "FH"), ("/?bridge=camelback&deal=0", "AB")] {
    tab.visit(address)
    send_cart(tab, [strut])
  }

  lose_honors(tab)
  tab.visit("/?bridge=viaduct&deal=1")
  wait(1s)
  expect stars(tab, "Footbridge") == "3 stars and the medal"
  expect stars(tab, "Arch") == "3 stars" and stars(tab, "Camelback") == "0 stars"
}

test "stars that come back from a round outlast it, even if the round itself comes back late" {
  elsewhere = open_tab("/?bridge=arch&deal=0", browser: "elsewhere")
  send_cart(elsewhere, ["FH"])
  tab = open_footbridge()
  tab.store(:unsent, saves.key, elsewhere.stored(:unsent, saves.key))
  expect stars(tab, "Arch") == "3 stars"

  tab.store(:unsent, saves.key, none)
  tab.reload()
  expect stars(tab, "Arch") == "3 stars"
}

test "a won round that the rules couldn't have produced gives no stars" {
  tab = open_footbridge()
  send_cart(tab, ["BC"])
  rounds = tab.stored(:unsent, saves.key) else ""
  lose_honors(tab)
  tab.store(
    :unsent,
    saves.key,
    rounds.replace(`"replaced":[6]`, `"replaced":[6,7]`),
    is_heard: false,
  )
  tab.visit("/?bridge=arch&deal=0")
  wait(1s)
  expect stars(tab, "Footbridge") == "0 stars"
}

test "what an earlier version kept stays, beside what's won since" {
  tab = open_footbridge()
  tab.store(
    :local,
    "soft-strut-progress",
    `{"best":{"footbridge":1,"camelback":2},"medals":["footbridge"]}`,
  )
  tab.store(:local, "soft-strut-way", `"solo"`)
  tab.reload()
  expect stars(tab, "Footbridge") == "1 star and the medal" and tab.is_checked("Solo")

  tab.click("Guided")
  send_cart(tab, ["BC"])
  tab.visit("/")
  expect stars(tab, "Footbridge") == "3 stars and the medal"
    and stars(tab, "Camelback") == "2 stars"
  expect tab.address().starts_with("/?bridge=cantilever&") and tab.is_checked("Guided")
}

test "a tab that once couldn't save doesn't wipe out what another has won since" {
  (first, second) = (open_footbridge(), open_tab("/?bridge=arch&deal=0"))
  first.set_storage_full(true)
  send_cart(first, ["BC"])
  first.set_storage_full(false)
  send_cart(second, ["FH"])
  first.click("Play again")
  send_cart(first, ["BC"])

  first.store(:unsent, saves.key, none)
  first.reload()
  expect stars(first, "Arch") == "3 stars"
}

test "with the storage full, the cart is sent and the page says so, and a reload forgets it" {
  had_won = each(false, true)
  tab = open_tab("/?bridge=footbridge&deal=4")
  if had_won { send_cart(tab, ["AB"]) }
  tab.visit("/?bridge=footbridge&deal=3")
  tab.set_storage_full(true)
  send_cart(tab, ["BC"])
  expect tab.is_visible("The cart is safely across") and stars(tab, "Footbridge") == "3 stars"
  expect tab.has_text(css("body"), "couldn't be saved")

  tab.reload()
  expect tab.is_enabled("Send the cart")
  expect stars(tab, "Footbridge") == if had_won { "3 stars" } else { "0 stars" }
}

test "on the viaduct, the medal needs a spare in each strut that might still be soft" {
  set_time_limit(120s)
  tab = open_tab("/?bridge=viaduct&deal=54975")
  tab.click("Solo")
  measure(tab, "DDDDDD", "C", "H")
  measure(tab, "DDDDDD", "I", "J")
  expect notebook(tab)
    == ["1 6 on D 37 at C (+4) −13 at H (−7)", "2 6 on D −10 at I (−5) −6 at J (−3)"]

  is_covered = each(true, false)
  if is_covered { tab.click("Replace DF") }
  send_cart(tab, ["EF"])
  expect stars(tab, "Viaduct") == if is_covered { "3 stars and the medal" } else { "3 stars" }
  expect tab.is_visible("The readings left the repair in doubt") != is_covered
}
