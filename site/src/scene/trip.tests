import test_tabs { css, wait }
import ../helpers { open_footbridge }

with test_tabs

// With its 10 coins' weight anywhere on CE, the cart bends the middle of the footbridge by
// 10 × 6 × 9 / 18 = 30, and so pulls on CE with 30 / 4. That lowers the middle of CE by 39.25
// marks, which is drawn as 17.66. It would be more if BC were still soft.
test "the cart loads and bends the repaired bridge as it passes" {
  tab = open_footbridge()
  tab.click("Replace BC")
  tab.click("Send the cart")
  wait(2s)
  middle = css("[data-strut=CE]")
  expect tab.attribute(middle, "aria-label") == "Strut CE, stretched by 7.5 coins"
  expect (tab.attribute(middle, "transform") else "").contains(" 311.66)")

  wait(3s)
  expect tab.count(css(".strut.spared")) == 11
  expect tab.attribute(css(".cart"), "transform") == "translate(884.00 294.00) rotate(0)"
}
