import json
import test_tabs { css }
import ./helpers/races { saved_race }
import ./helpers/steps { race_a_friend, sail_all_but_dolphin }
import ./logbook { Logbook }

with test_tabs

test "the beams flare once the round's last order is given, and not while it's a draft" {
  tab = race_a_friend()
  sail_all_but_dolphin(tab)
  tab.click("Ray 3, inner lane")
  expect tab.count(css(".beam")) == 3 and tab.count(css(".beam.pulling")) == 0
  tab.click("Give the order")
  expect tab.count(css(".beam.pulling")) == 3
}

test "all through a race, the beams flare just when a pull is next, whatever is being drafted" {
  set_time_limit(120s)
  (tab, moves) = (race_a_friend(), saved_race().moves)
  for i, next in moves {
    tab.store(:local, "logbook", json.encode(Logbook { rival: none, moves: moves[..i] }))
    for key in ["n", "down", "left"] {
      tab.press(key)
      expect tab.count(css(".pulling")) == if next == :pull { tab.count(css(".beam")) } else { 0 }
    }
  }
}
