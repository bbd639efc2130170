import test_tabs { css }
import ../helpers { measure, open_footbridge }

with test_tabs

// Coins on E mirror those on C, so a sound bridge reads 19.3 at C and 27.8 at E. BC carries half as
// much, and so adds 4.17 and 2.08. The second test is four sixths of the first, plus two sixths of
// that.
test "the notebook has each test, its readings and the suspects that it left" {
  tab = open_footbridge()
  expect tab.is_visible("Each reading is written down here.")
  measure(tab, "CCCCCC", "C", "E")
  measure(tab, "CCCCEE", "E", "C")
  expect tab.texts(css("tbody td")).filter(text => not text.is_empty()) == [
    "1", "6 on C", "36 at C (+8)", "23 at E (+4)", "2",
    "2", "4 on C, 2 on E", "26 at E (+4)", "32 at C (+7)", "2",
  ]
}

test "an earlier test can be set up again for nothing" {
  tab = open_footbridge()
  measure(tab, "CCCCCC", "C", "E")
  measure(tab, "DD", "B", "F")
  tab.click("Set up reading 1 again")
  expect tab.texts(css(".gauge-first dd")) == ["28", "36", "+8"]
  expect tab.is_visible("This reading left 2 of 11 suspects.")
  expect tab.is_visible("2 readings left · par is 2")

  tab.click("Set up reading 2 again")
  expect tab.texts(css("option:checked")) == ["B", "F"] and tab.count(css(".coin")) == 2
}
