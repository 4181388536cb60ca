import test_tabs { css }
import ./steps { race_a_friend, sail_all_but_dolphin }

with test_tabs

test "the beams flare once the round's last order is given, and not while it's a draft" {
  tab = race_a_friend()
  sail_all_but_dolphin(tab)
  tab.click("Ray 3, inner lane")
  expect tab.count(css(".beam")) == 3 and tab.count(css(".beam.pulling")) == 0
  tab.click("Give the order")
  expect tab.count(css(".beam.pulling")) == 3
}
