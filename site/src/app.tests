import json
import test_tabs { css, open_tab }
import ./helpers/races { whole_race }
import ./helpers/steps { dash_to_the_end, resume, sail, text_of, turn }
import ./logbook { Logbook }

with test_tabs

test "each ship's card shows its planks, nails and crates" {
  tab = open_tab("/")
  expect tab.texts(css(".score")) == ["0 landed · 15 to come", "0 landed · 15 to come"]
  expect tab.count(css("li[data-ship=Roc] .plank")) == 10
  expect tab.count(css("li[data-ship=Roc] .nail")) == 14
  expect tab.count(css("li[data-ship=Roc] .crate")) == 7
  expect tab.count(css("li[data-ship=Minnow] .crate")) == 3
}

test "the first order in README.md reads just as it's given there" {
  tab = open_tab("/")
  expect text_of(tab, ".helm h2").starts_with("Hoopoe")
  tab.click("Ray 3, middle lane")
  expect text_of(tab, ".outlook")
    == "Unless a ship ends the round between her and the mountain, she loses the red nail, and with it 1 spare plank."
  expect text_of(tab, "[data-heading=ahead] :is(b, small)") == "Ahead | Lose 1 plank | Speed 4"
  expect text_of(tab, "[data-heading=hard_in] :is(b, small)") == "Hard in | Lose a nail | Speed 2"
  turn(tab, :hard_in)
  tab.click("Give the order")
  expect text_of(tab, "li[data-ship=Hoopoe] small") == "Risks a nail"
  expect text_of(tab, ".prompt") == "The navigator is thinking…"
}

test "a headlong dash loses to the navigator, and the next race starts afresh" {
  set_time_limit(120s)
  tab = open_tab("/")
  dash_to_the_end(tab)
  expect text_of(tab, ".outcome h2") == "The navigator wins"
  expect tab.count(css(".quay.saffron i")) == tab.count(css(".vessel.saffron .crate"))
  expect tab.count(css(".caught")) > 0

  tab.click("Race again")
  tab.click("The deckhand")
  expect text_of(tab, ".round") == "Round 1 of 7"
  expect tab.count(css(".vessel .crate")) == 30 and tab.count(css(".caught")) == 0
}

test "the rules' pictures show what their captions say, and keys don't steer behind them" {
  tab = open_tab("/")
  tab.click("Rules")
  expect tab.count(css("figure:nth-child(1) .nail.doomed")) == 1
  expect tab.count(css("figure:nth-child(2) .plank.doomed")) == 1
  expect tab.count(css("figure:nth-child(2) .doomed .crate")) == 0
  expect tab.count(css("figure:nth-child(3) .doomed .crate")) == 2
  tab.press("up")
  tab.click("Close")
  expect tab.is_disabled("Give the order")
}

test "the rules explain blockades, and the nails that sink with their planks" {
  tab = open_tab("/")
  tab.click("Rules")
  rules = text_of(tab, ".fine-print li")
  expect rules.contains("A spot holds one ship, so a rival can make a ship miss the tide")
  expect rules.contains("The admiral, and so Hint, may stay at sea")
  expect rules.contains("draws exactly one nail") and rules.contains("isn't counted as drawn")
}

test "the rules say when the admiral and Hint may give up crates, and when they never do" {
  tab = open_tab("/")
  tab.click("Rules")
  rules = text_of(tab, ".fine-print li")
  expect rules.contains("spot: to block, to make room, or so as not to shelter a rival")
  expect rules.contains("never pick a heading that's too slow if another there keeps a crate")
  expect rules.contains("in round 6 they pick one that keeps the most")
  expect rules.contains("In round 6, they only keep a ship from landing if")
  expect rules.contains("In round 7, they land every ship with crates that can land")
}

test "the rules teach salvage, with a picture whose heap is the crates that fall" {
  tab = open_tab("/")
  tab.click("Rules")
  expect tab.count(css(".salvage .doomed .crate")) == 2 and text_of(tab, ".salvage text") == "2"
  expect text_of(tab, ".salvage figcaption").contains("drift 3 rays on and one lane out")
  expect text_of(tab, ".fine-print li").contains("Hauled crates fill the starboard inner planks")
}

test "the rules teach the spare nail, with a picture in which it saves two crates" {
  tab = open_tab("/")
  tab.click("Rules")
  expect [".before .nail", ".after .nail", ".before .doomed .crate", ".after .doomed .crate"].map(
    it => tab.count(css(".spare-nail {it}"))
  ) == [10, 11, 2, 0]
  expect text_of(tab, ".spare-nail figcaption")
    .contains("put back the last nail that the mountain drew")
}

test "the page fits a phone, and a spot on the chart can be pressed" {
  set_time_limit(120s)
  tab = open_tab("/")
  tab.resize(360, 740)
  tab.click("Ray 2, middle lane")
  expect not tab.is_disabled("Give the order")
  expect not tab.overflows_horizontally(css("html"))
}

test "on a narrow phone, No salvage fits beside the round, however long the prompt is" {
  set_time_limit(120s)
  tab = resume(Logbook {})
  tab.resize(320, 640)
  sail(tab, "Roc", "Ray 2, outer lane")
  expect text_of(tab, ".prompt") == "The navigator is thinking…"
  (label, round) = (tab.bounding_box(css(".no-salvage")), tab.bounding_box(css(".round")))
  expect label.x + label.width <= round.x and (label.y - round.y).abs() < label.height / 2.0
  expect ["html", ".turn"].all(it => not tab.overflows_horizontally(css(it)))
}

test "with reduced motion, every word on the chart shows, after each pull of a race" {
  set_time_limit(120s)
  tab = open_tab("/")
  tab.set_reduced_motion(true)
  book = whole_race([], none)
  for i, move in book.moves {
    if move != :pull { continue }
    tab.store(:local, "logbook", json.encode(Logbook { ..book, moves: book.moves[..i + 1] }))
    expect tab.texts(css(".chart text")).size == tab.count(css(".chart text"))
  }
}

test "clicking at random breaks nothing" {
  set_time_limit(120s)
  open_tab("/").run_random_steps(120)
}
