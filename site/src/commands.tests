import test_tabs { css, open_tab }
import ./game { Order }
import ./helpers/positions { spot }
import ./helpers/steps { race_a_friend, sail, saved_order, text_of }

with test_tabs

test "a key that's held down does no more to the race than one press of it" {
  key = each(all).keys
  tab = race_a_friend()
  sail(tab, "Roc", "Ray 2, outer lane")
  sail(tab, "Whale", "Ray 3, inner lane")
  tab.click("Ray 4, inner lane")
  tab.key_down(key)
  after_one_press = tab.stored(:local, "logbook")
  tab.click(css(".target:last-of-type"))
  tab.key_repeat(key)
  tab.key_up(key)
  expect tab.stored(:local, "logbook") == after_one_press
}

test "an arrow that's held down goes on steering" {
  tab = race_a_friend()
  tab.click("Ray 4, inner lane")
  tab.key_down("left")
  tab.key_repeat("left")
  tab.key_up("left")
  expect text_of(tab, ".headings [aria-pressed=true] b") == "Hard in"
}

test "the keys go round the ships, and round from her last ring to her first" {
  tab = open_tab("/")
  for name in ["Falcon", "Roc", "Hoopoe"] {
    tab.press("n")
    expect text_of(tab, ".helm h2").starts_with(name)
  }

  for key in ["down", "up", "g"] { tab.press(key) }
  expect saved_order(tab, 0) == Order { ship: 0, goal: spot(1, :inner), heading: :ahead }
}
