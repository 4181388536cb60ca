import test_tabs { css }
import ./helpers/steps { race_a_friend, sail, text_of }

with test_tabs

test "a key that's held down does no more to the race than one press of it" {
  key = each(all).keys
  tab = race_a_friend()
  sail(tab, "Roc", "Ray 2, outer lane")
  sail(tab, "Whale", "Ray 3, inner lane")
  tab.click("Ray 4, inner lane")
  tab.key_down(key)
  after_one_press = tab.stored(:local, "logbook")
  tab.click(css(".target:last-of-type"))
  tab.key_repeat(key)
  tab.key_up(key)
  expect tab.stored(:local, "logbook") == after_one_press
}

test "an arrow that's held down goes on steering" {
  tab = race_a_friend()
  tab.click("Ray 4, inner lane")
  tab.key_down("left")
  tab.key_repeat("left")
  tab.key_up("left")
  expect text_of(tab, ".headings [aria-pressed=true] b") == "Hard in"
}
