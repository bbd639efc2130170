import test_tabs { BrowserTab, css, open_tab, wait }

with test_tabs

fn struts_that_are(tab: BrowserTab, work: Str) -> Text {
  names = "AB AC BC BD CD CE DE DF EF EG FG".words().list()
  names.filter(name => tab.count(css(".{work}[data-strut={name}]")) == 1).join(" ")
}

test "the colors show which struts are stretched, squeezed and spared" {
  tab = open_tab("/")
  expect tab.count(css(".strut.spared")) == 11

  tab.click("Hang a coin from C")
  expect struts_that_are(tab, "stretched") == "AC BC CD CE EF EG"
  expect struts_that_are(tab, "squeezed") == "AB BD DE DF FG"

  // Equal loads on each side leave no shear in the middle.
  tab.click("Hang a coin from E")
  expect struts_that_are(tab, "spared") == "CD DE"
}

test "a seventh coin is refused, with a reason" {
  tab = open_tab("/")
  for _ in 0..7 { tab.click("Hang a coin from C") }
  expect tab.count(css(".coin")) == 6
  expect tab.is_visible("All six coins are hanging. Lift one first.")
  tab.click("Lift a coin from C")
  expect tab.count(css(".coin")) == 5
}

test "another bridge starts with no coins, and the address names its puzzle" {
  tab = open_tab("/?bridge=camelback&deal=7")
  expect tab.count(css(".strut")) == 17 and tab.address() == "/?bridge=camelback&deal=7"
  tab.click("Hang a coin from E")
  tab.click("Viaduct")
  expect tab.count(css(".strut")) == 21 and tab.count(css(".coin")) == 0
  expect tab.address().starts_with("/?bridge=viaduct&deal=")
}

test "an address that makes no sense gives the first bridge" {
  tab = open_tab(each("/?bridge=rope&deal=many", "/?deal=-5", "/?deal=99999999999999999999"))
  expect tab.count(css(".strut")) == 11
}
