import test_tabs { css, open_tab, wait }
import ./steps { card, sail, text_of, turn }

with test_tabs

test "each heading says what it would cost, and turning moves the red nail" {
  tab = open_tab("/")
  expect tab.count(css(".buoy")) == 9 and tab.is_disabled("Give the order")
  tab.click("Ray 3, middle lane")
  expect text_of(tab, ".toll")
    == "Lose a nail | Lose 1 plank | Lose 1 plank | Lose a nail | Lose a nail"
  expect text_of(tab, ".speed") == "Speed 2 | Speed 3 | Speed 4 | Speed 2 | Speed 1"
  expect text_of(tab, ".outlook")
    == "She's first on ray 3, port side to the mountain. The red nail goes, and with it 1 spare plank."
  expect tab.attribute(css(".close-up .nail.doomed"), "transform") == "translate(-28 -39)"
  expect tab.count(css(".close-up .plank.doomed")) == 1

  turn(tab, :hard_out)
  expect tab.attribute(css(".close-up .nail.doomed"), "transform") == "translate(-76 22)"
  expect tab.attribute(css(".vessel .nail.doomed"), "transform") == "translate(-76 22)"
  expect tab.count(css(".close-up .plank.doomed")) == 0
}

test "picking another ship drops a half-made order" {
  tab = open_tab("/")
  tab.click("Ray 4, inner lane")
  expect tab.count(css(".beam")) == 1
  tab.click("Take the helm of Roc")
  expect text_of(tab, ".helm h2") == "Roc baghlah, 7 crates"
  expect tab.is_disabled("Give the order") and tab.count(css(".beam")) == 0
}

test "an order is given once, and the computer answers it" {
  tab = open_tab("/")
  tab.click("Ray 4, inner lane")
  tab.double_click("Give the order")
  expect text_of(tab, ".prompt") == "The navigator is thinking…"
  expect tab.count(css(".target")) == 0 and tab.is_disabled(card("Whale"))
  wait(10s)
  expect text_of(tab, ".prompt") == "Your order"
  expect tab.count(css(".fleet small", text: "Yet to sail")) == 4
  expect tab.is_disabled(card("Hoopoe")) and not tab.is_disabled(card("Roc"))
}
