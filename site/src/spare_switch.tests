// The spare nail on the page: the helm's switch, and the pictures and lines that follow it.
import test_tabs { BrowserTab, css, wait }
import ./helpers/races {
  after_orders, holding_for, inner_lane, roc_after, three_heaps, three_nails_drawn,
}
import ./helpers/steps { card, race_a_friend, resume, sail, text_of, turn }
import ./logbook { Logbook, read_logbook }
import ./opponent { Rank }
import ./sea { Heading }
import ./words { toll }

with test_tabs

const spare = "Drive the spare nail"

fn fleets_with_spare(tab: BrowserTab) -> Text { text_of(tab, ".fleet:has(.spare) h2") }

fn nails_of(tab: BrowserTab, name: Str) -> Int { tab.count(css("li[data-ship={name}] .nail")) }

// It's round 2, and Roc is drafted to ray 6 inner, where she'd lose a second nail and three crates.
fn roc_in_danger() -> BrowserTab {
  tab = resume(after_orders(three_nails_drawn(), "Minnow 6 middle"))
  tab.click(card("Roc"))
  tab.click("Ray 6, inner lane")
  tab
}

test "the spare nail's switch is disabled until she has lost a nail, and a ring is picked" {
  set_time_limit(120s)
  tab = race_a_friend()
  for (name, ring) in [
    ("Roc", "Ray 3, inner lane"),
    ("Minnow", "Ray 3, middle lane, behind Roc"),
    ("Hoopoe", "Ray 2, middle lane"),
    ("Dolphin", "Ray 2, inner lane"),
    ("Falcon", "Ray 1, inner lane"),
    ("Whale", "Ray 1, middle lane, behind Falcon"),
  ] {
    tab.click(card(name))
    tab.click(ring)
    expect tab.is_disabled(spare)
    tab.click("Give the order")
  }

  wait(5s)
  expect ["Roc", "Falcon", "Dolphin"].map(name => nails_of(tab, name)) == [13, 10, 10]
  expect text_of(tab, ".saffron .spare, .pearl .spare") == "Spare nail in hand | Spare nail in hand"
  tab.click("Ray 6, middle lane")
  expect text_of(tab, ".helm h2").starts_with("Minnow") and tab.is_disabled(spare)
  tab.click(card("Dolphin"))
  expect tab.is_disabled(spare)
  tab.click("Ray 5, inner lane")
  expect not tab.is_disabled(spare) and not tab.is_checked(spare)
}

test "while the switch is on, each picture of her and each heading's loss has the nail back" {
  set_time_limit(120s)
  tab = roc_in_danger()
  pictures = [".close-up", "[data-heading=hard_in]", ".vessel[data-ship=Roc]", "li[data-ship=Roc]"]
  for _ in 0..2 {
    expect text_of(tab, "[data-heading=ahead] .toll") == "Lose 3 crates"
    expect pictures.all(it => tab.count(css("{it} .nail")) == 13)
    tab.click(spare)
    expect tab.count(css(".toll", text: "Lose a nail")) == 5
    expect pictures.all(it => tab.count(css("{it} .nail")) == 14) and nails_of(tab, "Falcon") == 10
    tab.click(spare)
  }
}

test "another ring or heading leaves the switch on, and another ship or Hint turns it off" {
  set_time_limit(120s)
  tab = roc_in_danger()
  tab.click(spare)
  tab.click("Ray 5, inner lane")
  turn(tab, :half_in)
  expect tab.is_checked(spare)
  for label in each("Take the helm of Falcon,Take the helm of Roc", "Hint").split(',') {
    tab.click(label)
    expect not tab.is_checked(spare)
  }

  expect nails_of(tab, "Roc") == 13 and tab.count(css(".saffron .spare")) == 1
}

test "the harbor turns the switch off, and a ring doesn't turn it on again" {
  set_time_limit(120s)
  tab = resume(roc_after(inner_lane([4, 7, 10, 13, 16]), :half_in))
  tab.click(card("Roc"))
  tab.click("Ray 17, inner lane")
  tab.click(spare)
  tab.click("Land at the harbor")
  expect tab.is_disabled(spare) and not tab.is_checked(spare)
  tab.click("Ray 17, inner lane")
  expect not tab.is_disabled(spare) and not tab.is_checked(spare)
}

test "an order uses the spare nail, which a reload keeps and Undo gives back" {
  set_time_limit(120s)
  tab = roc_in_danger()
  tab.click(spare)
  tab.click("Give the order")
  for _ in 0..2 {
    tab.click("The mountain has drawn 3 nails")
    expect tab.texts(css(".log li"))[0] == "Round 2: Roc drove the spare nail."
    expect fleets_with_spare(tab) == "Pearl Second player" and nails_of(tab, "Roc") == 14
    expect not tab.is_checked(spare)
    tab.reload()
  }

  tab.click("Undo")
  expect nails_of(tab, "Roc") == 13 and tab.count(css(".spare")) == 2 and not tab.is_checked(spare)
}

test "each side has its own spare, and the pull takes what the helm showed" {
  set_time_limit(120s)
  tab = roc_in_danger()
  tab.click(spare)
  expect tab.attribute(css(".close-up .nail.doomed"), "transform") == "translate(-38 -45)"
  tab.click("Give the order")
  tab.click(card("Dolphin"))
  tab.click("Ray 5, inner lane")
  expect not tab.is_disabled(spare) and not tab.is_checked(spare)
  tab.click("Give the order")
  sail(tab, "Hoopoe", "Ray 5, middle lane, behind Dolphin")
  sail(tab, "Whale", "Ray 4, middle lane")
  tab.click("Ray 4, inner lane")
  expect text_of(tab, ".helm h2").starts_with("Falcon") and tab.is_disabled(spare)
  tab.click("Give the order")

  wait(5s)
  expect nails_of(tab, "Roc") == 13 and tab.count(css("li[data-ship=Roc] .crate")) == 7
  expect tab.count(css("li[data-ship=Roc] .nail[transform='translate(-38 -45)']")) == 0
  expect text_of(tab, ".heap") == "2 | 2" and tab.is_visible("The mountain has drawn 6 nails")
}

// It's round 3. Roc has lost a nail to port, and then the foremost on her keel.
fn roc_pulled_twice() -> Logbook {
  after_orders(
    three_nails_drawn(),
    "Minnow 6 middle, Roc 6 inner hard_in, Dolphin 5 inner, Hoopoe 5 middle, Whale 4 middle, Falcon 4 inner",
  )
}

test "of two nails that she has lost, the switch puts back the later" {
  set_time_limit(120s)
  tab = resume(roc_pulled_twice())
  expect nails_of(tab, "Roc") == 12 and tab.count(css("li[data-ship=Roc] .plank")) == 10
  tab.click(card("Roc"))
  tab.click("Ray 8, inner lane")
  tab.click(spare)
  expect ["74 6", "-38 -45"].map(
    at => tab.count(css(".close-up .nail[transform='translate({at})']"))
  ) == [1, 0]
  expect tab.count(css(".close-up .nail")) == 13
  expect text_of(tab, "[data-heading=ahead] .toll") == "Lose 3 crates"
}

test "at each heading, what the helm shows with the spare nail is what the pull then takes" {
  set_time_limit(120s)
  (tab, heading) = (resume(roc_pulled_twice()), each(Heading.all))
  tab.click(card("Roc"))
  tab.click("Ray 8, inner lane")
  tab.click(spare)
  cost = text_of(tab, "[data-heading={heading.name}] .toll")
  turn(tab, heading)
  red = tab.attribute(css(".close-up .nail.doomed"), "transform")
  kept = [".plank:not(.doomed)", ".plank:not(.doomed) .crate"].map(
    it => Int(tab.count(css(".close-up {it}")))
  )
  tab.click("Give the order")

  saved = read_logbook(tab.stored(:local, "logbook") else "") else panic("it can't be read")
  strikes = holding_for(saved, 1).replay().strikes()
  struck = strikes.last_where(it => it.ship.name() == "Roc") else panic("she wasn't pulled")
  expect struck.round == 3 and cost == "Lose {toll(struck.loss)}"
  expect red == "translate({struck.loss.nail.at.x} {struck.loss.nail.at.y})"
  expect kept == [struck.loss.left.planks.size, struck.loss.left.crates()]
}

test "a ship that has hauled can still put back the nail that she lost before" {
  set_time_limit(120s)
  book = after_orders(
    three_nails_drawn(),
    "Minnow 6 inner, Roc 6 middle, Dolphin 5 inner, Hoopoe 5 middle, Whale 4 middle, Falcon 4 inner, "
      + "Falcon 8 inner, Minnow 10 inner, Roc 8 middle, Dolphin 9 inner, Hoopoe 7 middle, Whale 7 inner, "
      + "Minnow 13 inner",
  )
  tab = resume(book)
  tab.click(card("Roc"))
  tab.click("Ray 12, inner lane")
  expect book.replay().game.ships[2].hauled == 2
  expect text_of(tab, ".helm h2") == "Roc baghlah, 9 crates" and nails_of(tab, "Roc") == 13
  expect tab.is_enabled(spare)
  tab.click(spare)
  expect nails_of(tab, "Roc") == 14 and tab.count(css(".toll", text: "Lose a nail")) == 5
}

test "the helm says why a nail that took a plank with it can't go back" {
  tab = resume(three_heaps())
  expect text_of(tab, ".helm h2").starts_with("Hoopoe") and text_of(tab, "#spare-hint") == ""
  tab.click(card("Roc"))
  tab.click("Ray 10, inner lane")
  expect tab.is_disabled(spare) and tab.count(css(".saffron .spare")) == 1
  expect text_of(tab, "#spare-hint")
    == "The last nail drawn took a plank with it, so it can't go back."
}

test "the keys still steer and give the order once the switch has been pressed" {
  set_time_limit(120s)
  tab = roc_in_danger()
  tab.click(spare)
  expect tab.is_focused(spare)
  tab.press("left")
  expect text_of(tab, ".headings [aria-pressed=true] b") == "Half in"
  tab.press("g")
  expect nails_of(tab, "Roc") == 14 and text_of(tab, ".prompt") == "Pearl's order"
  tab.press("u")
  expect nails_of(tab, "Roc") == 13
}

test "against the computer, only Saffron has a spare nail" {
  tab = resume(Logbook { rival: each(Rank.all) })
  expect fleets_with_spare(tab) == "Saffron You"
}
