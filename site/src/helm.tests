import test_tabs { css, open_tab, role, wait }
import ./helpers/positions { spot }
import ./helpers/races {
  after_orders, inner_lane, roc_after, three_heaps, three_nails_drawn, whale_at_the_harbor_mouth,
}
import ./helpers/steps {
  card, race_a_friend, resume, sail, sail_first_round, text_of, turn, yet_to_sail,
}
import ./logbook { Logbook }
import ./sea { Lane, mountain_from }

with test_tabs

test "each heading says what it would cost, and turning moves the red nail" {
  tab = open_tab("/")
  expect tab.count(css(".buoy")) == 9 and tab.is_disabled("Give the order")
  tab.click("Ray 3, middle lane")
  expect text_of(tab, ".toll")
    == "Lose a nail | Lose 1 plank | Lose 1 plank | Lose a nail | Lose a nail"
  expect text_of(tab, ".speed") == "Speed 2 | Speed 3 | Speed 4 | Speed 2 | Speed 1"
  expect text_of(tab, ".outlook")
    == "Unless a ship ends the round between her and the mountain, she loses the red nail, and with it 1 spare plank."
  expect tab.attribute(css(".close-up .nail.doomed"), "transform") == "translate(-28 -39)"
  expect tab.count(css(".close-up .plank.doomed")) == 1

  turn(tab, :hard_out)
  expect tab.attribute(css(".close-up .nail.doomed"), "transform") == "translate(-76 22)"
  expect tab.attribute(css(".vessel .nail.doomed"), "transform") == "translate(-76 22)"
  expect tab.count(css(".close-up .plank.doomed")) == 0
}

test "the helm gives the cost in the lane that's picked" {
  (lane, cost, fall) = each(
    ("inner", "Lose 1 crate", "1 plank and 1 crate."),
    ("middle", "Lose 1 crate", "1 plank and 1 crate."),
    ("outer", "Lose 1 plank", "1 spare plank."),
  )
  tab = resume(roc_after([spot(4, :inner), spot(8, :inner), spot(11, :middle)]))
  tab.click(card("Roc"))
  tab.click("Ray 12, {lane} lane")
  expect text_of(tab, "[data-heading=ahead] .toll") == cost
  expect text_of(tab, ".outlook").ends_with("and with it {fall}")
}

test "picking another ship drops a half-made order" {
  tab = open_tab("/")
  tab.click("Ray 4, inner lane")
  expect tab.count(css(".beam")) == 1
  expect text_of(tab, ".outlook").starts_with("She's first on her ray, and loses the red nail")
  tab.click("Take the helm of Roc")
  expect text_of(tab, ".helm h2") == "Roc baghlah, 7 crates"
  expect tab.is_disabled("Give the order") and tab.count(css(".beam")) == 0
}

test "another ring keeps her heading, and another ship starts ahead" {
  tab = open_tab("/")
  pressed = ".headings [aria-pressed=true] :is(b, small)"
  tab.click("Ray 3, middle lane")
  turn(tab, :hard_out)
  tab.click("Ray 4, inner lane")
  expect text_of(tab, pressed) == "Hard out | Lose a nail | Speed 2"
  tab.click("Take the helm of Roc")
  tab.click("Ray 4, inner lane")
  expect text_of(tab, pressed).starts_with("Ahead | ")
}

test "the helm says how to hold her spot, unless she's in port" {
  advice = "Choose a ring on the chart to sail her to, and then turn her."
  expect text_of(open_tab("/"), ".helm h2, .outlook") == "Hoopoe sambuk, 3 crates | {advice}"
  expect text_of(resume(three_nails_drawn()), ".helm h2, .outlook")
    == "Minnow sambuk, 3 crates | {advice} To hold her spot, choose the ship herself."
}

test "while the computer thinks, the helm shows the last ship that you ordered" {
  tab = resume(three_nails_drawn(rival: :navigator))
  expect text_of(tab, ".prompt") == "The navigator is thinking…"
  expect text_of(tab, ".to-move h2") == "Pearl The navigator"
  expect text_of(tab, ".helm h2, .outlook") == "Falcon dhow, 5 crates | She waits for your turn."
}

test "a ship that's bound for the harbor has no heading to pick, and lands her crates" {
  tab = resume(whale_at_the_harbor_mouth())
  tab.click(card("Whale"))
  tab.click("Land at the harbor")
  expect tab.count(css(".headings button:disabled")) == 5
  expect text_of(tab, ".headings button") == "Hard in | Half in | Ahead | Half out | Hard out"
  tab.press("left")
  tab.press("g")
  expect text_of(tab, "li[data-ship=Whale] small") == "Landed 7"
  expect text_of(tab, ".pearl .score") == "7 landed · 6 to come"
}

test "an order is given once, and the computer answers it" {
  tab = open_tab("/")
  tab.click("Ray 4, inner lane")
  tab.double_click("Give the order")
  expect text_of(tab, ".prompt") == "The navigator is thinking…"
  expect tab.count(css(".target")) == 0 and tab.is_disabled(card("Whale"))
  wait(10s)
  expect text_of(tab, ".prompt") == "Your order"
  expect yet_to_sail(tab) == 4
  expect tab.is_disabled(card("Hoopoe")) and not tab.is_disabled(card("Roc"))
}

test "only the spots behind a ship that has sailed are marked as shelter" {
  tab = race_a_friend()
  sail(tab, "Hoopoe", "Ray 2, middle lane")
  expect tab.count(css(".buoy")) == 8 and tab.count(css(".buoy.sheltered")) == 1
  tab.click("Ray 2, outer lane, behind Hoopoe")
  expect text_of(tab, ".outlook") == "She shelters behind Hoopoe, and loses nothing this round."
  expect tab.count(css(".toll", text: "Safe")) == 5 and tab.count(css(".helm .doomed")) == 0
}

test "the helm warns of a heading that would miss the tide" {
  set_time_limit(120s)
  tab = race_a_friend()
  sail_first_round(tab)
  wait(5s)

  // Every ship holds her spot for the second round.
  for _ in 0..6 {
    tab.press("up")
    tab.press("g")
  }

  wait(5s)
  tab.click("Ray 2, inner lane")
  expect tab.count(css(".speed", text: "Too slow")) == 5

  // There are 15 rays to go in four rounds, which is 3 + 4 + 4 + 4.
  tab.click(card("Falcon"))
  tab.click("Ray 4, inner lane")
  expect text_of(tab, ".speed") == "Too slow | Speed 3 | Speed 4 | Speed 3 | Too slow"
  warning = "She can't get home before the harbor closes."
  expect not tab.is_visible(warning)
  turn(tab, :hard_in)
  expect tab.is_visible(warning)
}

test "the warning of a blockade follows the heading, and doesn't stop the order" {
  set_time_limit(120s)
  tab = resume(roc_after(inner_lane([4, 8, 10, 11])))
  tab.click(card("Roc"))
  expect tab.count(css(".blockade")) == 0
  tab.click("Ray 12, inner lane")
  expect text_of(tab, ".blockade, p.late")
    == "Only 3 spots keep her in time next round, and other ships may take them: ray 15 inner, ray 15 middle, ray 16 inner."
  turn(tab, :hard_out)
  expect text_of(tab, ".blockade, p.late") == "She can't get home before the harbor closes."
  turn(tab, :half_out)
  expect text_of(tab, ".blockade, p.late")
    == "Only one spot keeps her in time next round, and another ship may take it: ray 15 inner."
  tab.click("Give the order")
  expect text_of(tab, ".prompt") == "Pearl's order" and tab.count(css(".blockade")) == 0
}

test "a blockade is warned of in any round, unless many spots serve or she can land next" {
  set_time_limit(120s)
  (round, ray, warning) = each(
    (5, 13, ""),
    (5, 15, ""),
    (6, 15, ""),
    (
      4,
      7,
      "Only one spot keeps her in time next round, and another ship may take it: ray 11 inner.",
    ),
  )
  tab = resume(roc_after(inner_lane([4, 6, 7, 11, 12])[..round - 1]))
  tab.click(card("Roc"))
  tab.click("Ray {ray}, inner lane")
  expect text_of(tab, ".round") == "Round {round} of 7"
  expect text_of(tab, ".blockade, p.late") == warning
}

test "the warning of a blockade fits a phone, above the button that gives the order" {
  set_time_limit(120s)
  tab = resume(roc_after(inner_lane([4, 8, 10, 11])))
  tab.resize(320, 640)
  tab.click(card("Roc"))
  tab.click("Ray 12, middle lane")
  (warning, button) = (tab.bounding_box(css(".blockade")), tab.bounding_box("Give the order"))
  expect warning.y + warning.height <= button.y
  expect ["html", ".helm", ".blockade"].all(it => not tab.overflows_horizontally(css(it)))
}

test "Give the order is below the headings on a phone, and above them on a wide screen" {
  set_time_limit(120s)
  tab = open_tab("/")
  for (width, height) in [(320, 640), (844, 390), (1280, 800)] {
    tab.resize(width, height)
    (headings, button) = (tab.bounding_box(css(".headings")), tab.bounding_box("Give the order"))
    expect if width < 1280 {
      button.y >= headings.y + headings.height
    } else {
      button.y + button.height <= headings.y
    }
  }
}

test "an order can be given by the keys alone, but not in the computer's turn" {
  set_time_limit(120s)
  tab = open_tab("/")
  keys = ["g", "n", "n", "down", "left", "left", "left", "right"]
  for key in keys { tab.press(key) }
  expect text_of(tab, ".headings [aria-pressed=true] b") == "Half in"
  tab.press("g")
  style = tab.attribute(css(".vessel[data-ship=Roc]"), "style") else ""
  expect style.contains("rotate(-81deg) translateY(660px) rotate(-45deg)")

  for key in keys[..] + ["h", "g"] { tab.press(key) }
  expect yet_to_sail(tab) == 5
}

test "a hint sets the helm, and leaves the order to be given" {
  tab = open_tab("/")
  tab.click("Hint")
  expect text_of(tab, ".prompt") == "Your order" and tab.is_disabled("Undo")
  tab.click("Give the order")
  expect tab.is_disabled("Hint")
}

test "the ring, the ray, the close-up and the card all show the order that was made" {
  set_time_limit(120s)
  tab = open_tab("/")

  // The third ray is 63 degrees round from the harbor, and the middle lane is 865 from the center.
  expect tab.attribute("Ray 3, middle lane", "transform") == "translate(770.7 392.7)"
  sail(tab, "Hoopoe", "Ray 3, middle lane", :half_in)
  expect tab.attribute(css(".beam"), "transform") == "rotate(-63)"
  expect (tab.attribute(css(".turntable"), "style") else "").contains("rotate(-45deg)")
  expect tab.attribute(css("li[data-ship=Hoopoe] .nail.doomed"), "transform") == "translate(50 -26)"
}

test "the close-up points to the mountain, and draws no peak beside the ship" {
  tab = open_tab("/")
  tab.click("Ray 4, inner lane")
  turn(tab, :half_out)
  expect tab.attribute(css(".close-up .nail.doomed"), "transform") == "translate(-70 -6)"
  expect tab.count(css(".close-up > path")) == 0
  expect text_of(tab, ".close-up text") == "To the mountain"
  expect tab.count(css(".close-up line[marker-end]")) > 1
}

test "each line in the close-up aims at the point that nearness is measured from" {
  (tab, lane) = (open_tab("/"), each(Lane.all))
  tab.click("Ray 2, {lane.name} lane")
  for n in 1..=tab.count(css(".field")) {
    [x1, y1, x2, y2] = ["x1", "y1", "x2", "y2"].filter_map(
      name => (try tab.attribute(css(".field:nth-of-type({n})"), name)).to_float()
    ) else panic("a line has two ends")
    miss = x1 + (x2 - x1) * (F64(mountain_from(lane, :ahead).y) - y1) / (y2 - y1)
    expect y2 < y1 and miss.abs() < 5.0
  }
}

test "the helm shows a haul, which the order makes, a reload keeps and Undo puts back" {
  set_time_limit(120s)
  tab = resume(after_orders(three_heaps(), "Roc 10 inner"))
  tab.click("Ray 9, inner lane")
  expect text_of(tab, ".haul") == ""
  tab.click("Ray 9, middle lane, 3 crates adrift")
  expect text_of(tab, ".helm h2, .haul") == "Minnow sambuk, 6 crates | She hauls 3 crates aboard."
  expect tab.count(css(".close-up .crate")) == 6 and tab.count(css(".close-up .gap")) == 0
  expect tab.count(css("li[data-ship=Minnow] .crate")) == 3

  tab.click("Give the order")
  for _ in 0..2 {
    expect tab.count(css("li[data-ship=Minnow] .crate")) == 6 and text_of(tab, ".heap") == "2 | 2"
    tab.reload()
  }

  tab.click("Undo")
  expect tab.count(css("li[data-ship=Minnow] .crate")) == 3 and text_of(tab, ".heap") == "2 | 2 | 3"
}

test "each heading's loss counts the crates that she hauls, and is what the pull then takes" {
  set_time_limit(120s)

  // Falcon is pulled once, half out, and Dolphin's two crates drift to ray 8.
  book = after_orders(
    Logbook { rival: none, has_salvage: true },
    "Falcon 3 inner half_out, Dolphin 2 inner, Hoopoe 2 middle, Minnow 3 middle, Roc 2 outer, "
      + "Whale 1 inner, Dolphin 5 inner, Falcon 5 middle, Minnow 3 middle hard_in, "
      + "Hoopoe 2 middle, Whale 1 inner hard_out, Roc 2 outer, Hoopoe 2 middle hard_in, "
      + "Dolphin 5 inner, Roc 2 outer, Whale 1 inner hard_in",
  )
  tab = resume(book)
  tab.click("Ray 7, middle lane")
  expect text_of(tab, "[data-heading=half_out] .toll") == "Lose 1 plank"
  tab.click("Ray 8, middle lane, 2 crates adrift")
  expect text_of(tab, "[data-heading=half_out] .toll") == "Lose 1 crate"
  turn(tab, :half_out)
  expect text_of(tab, ".outlook").ends_with("and with it 1 plank and 1 crate.")
  expect tab.count(css(".close-up .crate")) == 7 and tab.count(css(".close-up .doomed .crate")) == 1

  tab.click("Give the order")
  sail(tab, "Minnow", "Ray 3, middle lane")
  wait(5s)
  expect tab.count(css("li[data-ship=Falcon] .crate")) == 6
  expect tab.is_visible(role(:img, "1 crate adrift at ray 11 outer, drifting next to ray 14 outer"))
}
