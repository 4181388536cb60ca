import test_tabs { BrowserTab, css, open_tab, wait }
import ./helpers/races {
  after_orders, holding_for, inner_lane, roc_after, three_heaps, three_ships_nearly_home,
  three_nails_drawn, two_heaps_hauled,
}
import ./helpers/steps { card, race_a_friend, resume, sail, sail_first_round, text_of }

with test_tabs

// Every ship that has yet to sail holds her spot, and then the mountain pulls.
fn hold_to_end_of_round(tab: BrowserTab) {
  while tab.count(css(".target")) > 0 { hold(tab) }
  wait(5s)
}

fn hold(tab: BrowserTab) {
  tab.press("up")
  tab.press("g")
}

test "one battered ship that lands beats a whole fleet that misses the tide" {
  set_time_limit(120s)
  tab = race_a_friend()
  sail_first_round(tab)
  wait(5s)
  for goal in ["Ray 8, inner lane", "Ray 12, inner lane", "Ray 16, inner lane"] {
    if tab.is_disabled(card("Falcon")) { hold(tab) }
    sail(tab, "Falcon", goal)
    hold_to_end_of_round(tab)
  }

  // Four pulls on her port side have taken the three crates that were stowed there.
  tab.click(card("Falcon"))
  tab.click("Land at the harbor")
  expect text_of(tab, ".outlook") == "She makes the harbor, and lands 2 crates."
  tab.click("Give the order")
  for _ in 0..2 { hold_to_end_of_round(tab) }
  expect text_of(tab, ".round") == "Last round" and tab.count(css(".tide .ebbed")) == 6
  hold_to_end_of_round(tab)

  expect text_of(tab, ".outcome h2") == "Saffron wins"
  expect text_of(tab, ".quay") == "Saffron landed 2 crates | Pearl landed 0 crates"
  expect text_of(tab, ".quay.saffron + .account")
    == "Sailed with 15, lost 6 overboard, 7 missed the tide."
  expect text_of(tab, ".score") == "2 landed · 0 to come | 0 landed · 0 to come"

  // Hoopoe has three nails to port and four in her keel, so the seventh pull sinks her.
  expect text_of(tab, ".fleet.saffron li small") == "Sunk | Landed 2 | Missed the tide"

  // Hoopoe and Dolphin were each first on a ray for all seven rounds.
  expect tab.is_visible("The mountain has drawn 18 nails")
}

test "a race in which every ship misses the tide is a draw, which can still be undone" {
  tab = resume(holding_for(three_nails_drawn(), 6))
  expect text_of(tab, ".prompt, .outcome h2") == "The race is over | A draw"
  expect tab.count(css(".fleet li small", text: "Missed the tide")) == 6
  expect tab.is_visible("The mountain has drawn 21 nails")
  expect tab.texts(css(".account")) == [
    "Sailed with 15, lost 8 overboard, 7 missed the tide.",
    "Sailed with 15, lost 3 overboard, 12 missed the tide.",
  ]
  expect tab.is_disabled("Hint") and tab.is_enabled("Undo")
}

test "before the first pull, the log says when that will come" {
  tab = open_tab("/")
  tab.click("The mountain has drawn 0 nails")
  expect tab.is_visible("It pulls once every ship has sailed.")
}

test "the nails that sink with their planks aren't counted as drawn" {
  set_time_limit(120s)
  (pulls, nails) = each((2, 12), (3, 7))
  tab = resume(roc_after(inner_lane([4, 6, 8])[..pulls], :hard_in))
  expect tab.count(css("li[data-ship=Roc] .nail")) == nails

  // Of the five ships that wait by the port, two are first on their rays.
  tab.click("The mountain has drawn {3 * pulls} nails")
  hers = tab.texts(css(".log li")).filter(line => line.contains("Roc"))
  expect hers.size == pulls
  expect hers.has("Round 3: Roc lost a nail, and with it 5 planks and 5 crates.") == (pulls == 3)
}

test "the log lists each haul in its place, and still counts only nails" {
  tab = resume(two_heaps_hauled())
  tab.click("The mountain has drawn 10 nails")
  lines = tab.texts(css(".log li"))
  expect lines.size == 12 and tab.count(css(".caught")) == 10
  expect lines[4..6]
    == ["Round 3: Dolphin hauled 2 crates aboard.", "Round 3: Minnow hauled 3 crates aboard."]
}

test "the log has one line for all the heaps that a pull sweeps away" {
  tab = resume(holding_for(three_heaps(), 4))
  tab.click(css("summary"))
  lines = tab.texts(css(".log li"))
  expect lines[0] == "Round 6: 7 crates were swept away."
  expect lines.count(line => line.contains("swept")) == 1
}

test "the outcome accounts for what each side hauled, lost and left at sea" {
  set_time_limit(120s)
  book = after_orders(
    three_ships_nearly_home(),
    "Dolphin 11 middle, Falcon 15 inner, Whale 11 inner, Minnow harbor, Roc harbor, "
      + "Dolphin 11 middle, Hoopoe harbor, Whale 11 inner, Falcon harbor",
  )
  tab = resume(holding_for(book, 1))
  expect text_of(tab, ".quay") == "Saffron landed 6 crates | Pearl landed 7 crates"

  // Minnow hauled 3 and 1, and Dolphin 2. Dolphin is left at sea with 5, and Whale with 3.
  expect tab.texts(css(".account")) == [
    "Sailed with 15, lost 9 overboard.",
    "Sailed with 15, hauled 6, lost 6 overboard, 8 missed the tide.",
  ]
}
