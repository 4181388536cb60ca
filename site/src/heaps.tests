import test_tabs { BrowserTab, css, role }
import ./game { Order, ShipId }
import ./helpers/positions { spot }
import ./helpers/races { after_orders, holding_for, three_heaps, three_ships_nearly_home }
import ./helpers/steps { card, resume, saved_order, text_of, turn }
import ./logbook { Logbook }
import ./sea { all_spots }
import ./words { goal_label }

with test_tabs

test "the chart shows each heap's count, and where it will drift" {
  tab = resume(three_heaps())
  expect text_of(tab, ".heap") == "2 | 2 | 3" and tab.count(css(".wake .next")) == 3
  expect tab.is_visible(
    role(:img, "3 crates adrift at ray 9 middle, drifting next to ray 12 outer")
  )

  // The twelfth ray is 225 degrees round from the harbor, and the outer lane is 1,070 out.
  expect tab.count(css(".next[transform='translate(-756.6 -756.6)']")) == 1
}

test "the chart marks the heaps that the next pull will sweep away" {
  tab = resume(holding_for(three_heaps(), 3))
  expect tab.count(css(".wake .cross")) == 3
  expect tab.is_visible(role(:img, "2 crates adrift at ray 16 outer, to be swept away next"))
}

// It's round 3. Falcon's two crates fell at ray 4, and have drifted onto Roc.
fn roc_under_a_heap() -> Logbook {
  after_orders(
    Logbook { rival: none, has_salvage: true },
    "Roc 4 inner, Minnow 3 middle, Hoopoe 2 middle, Dolphin 2 inner, Falcon 1 inner, Whale 1 middle, "
      + "Minnow 6 middle, Roc 7 middle, Dolphin 5 inner, Hoopoe 5 middle, Whale 4 middle, Falcon 4 inner",
  )
}

test "on a phone, the count of a heap that's under a ship can be read, beside her" {
  set_time_limit(120s)
  tab = resume(roc_under_a_heap())
  tab.resize(360, 740)
  count = tab.bounding_box(css(".heap[aria-label^='2 crates adrift at ray 7 middle'] text"))
  keel = tab.bounding_box(css(".vessel[data-ship=Roc] .keel"))
  expect count.height >= 12.0 and count.x > keel.x + keel.width

  // Nothing is drawn over a count, and it doesn't stop her from being picked.
  expect tab.count(css(".heap ~ :not(.heap)")) == 0
  tab.click("Take the helm of Roc")
  expect text_of(tab, ".helm h2") == "Roc baghlah, 4 crates"
}

// It's round 7. Whale has yet to land, and is the last ship at sea.
fn last_ship_out() -> Logbook {
  after_orders(
    three_ships_nearly_home(),
    "Dolphin 14 middle, Falcon 15 inner, Whale 14 inner, Minnow harbor, Roc harbor, "
      + "Dolphin 17 middle, Hoopoe harbor, Whale 15 middle, Falcon harbor, Dolphin harbor",
  )
}

test "a heap shows its fate until the race is over, and not just until the last order is drafted" {
  tab = resume(last_ship_out())
  tab.click("Land at the harbor")
  expect tab.count(css(".wake .cross")) == 1
  expect tab.is_visible(role(:img, "1 crate adrift at ray 18 outer, to be swept away next"))

  tab.click("Give the order")
  expect tab.count(css(".wake .current, .wake .cross")) == 0 and tab.count(css(".wake .cargo")) == 1
  expect tab.is_visible(role(:img, "1 crate adrift at ray 18 outer"))
}

test "no heap has an arrow once the harbor has closed" {
  (rounds, has_arrows) = each((4, true), (5, false))
  tab = resume(holding_for(three_heaps(), rounds))
  expect tab.count(css(".heap")) > 0
  expect [".wake .current", ".wake .next", ".heap[aria-label*=next]"].all(
    it => (tab.count(css(it)) > 0) == has_arrows
  )
}

// Presses a point of the chart, whatever it is that the browser finds there.
fn press_at(tab: BrowserTab, x: F64, y: F64, by_touch: Bool = false) {
  if by_touch {
    tab.finger_down(css(".chart"), x, y)
    tab.finger_up()
  } else {
    tab.point_at(css(".chart"), x, y)
    tab.pointer_down()
    tab.pointer_up()
  }
}

fn press_number(tab: BrowserTab, at: Spot, by_touch: Bool) {
  press_at(tab, plot_count(at).x(), plot_count(at).y(), by_touch: by_touch)
}

test "a click or a tap on a heap's number drafts her to the heap, and gives no order" {
  set_time_limit(120s)
  (tab, by_touch) = (resume(three_heaps()), each(false, true))
  if by_touch { tab.resize(390, 800) }
  saved = tab.stored(:local, "logbook")
  tab.click(card("Roc"))
  tab.click("Ray 10, inner lane")
  press_number(tab, Spot { ray: 9, lane: :middle }, by_touch)
  expect text_of(tab, ".haul") == "She hauls 3 crates aboard."
  expect tab.stored(:local, "logbook") == saved

  tab.press("g")
  expect saved_order(tab, three_heaps().moves.size)
    == Order { ship: 2, goal: spot(9, :middle), heading: :ahead }
}

test "a heap's number does nothing if the ship at the helm has no ring there" {
  set_time_limit(120s)
  tab = resume(three_heaps())
  tab.click(card("Falcon"))
  tab.click("Ray 8, inner lane")
  press_number(tab, Spot { ray: 9, lane: :middle }, each(false, true))
  tab.click("Give the order")
  expect saved_order(tab, three_heaps().moves.size)
    == Order { ship: 1, goal: spot(8, :inner), heading: :ahead }
}

// All that the page says, with the place and heading of the ship that's at the helm.
fn drafted(tab: BrowserTab) -> (Text, Text?) {
  (tab.screen(), tab.attribute(css(".vessel.selected"), "style"))
}

test "each part of each heap's number does just what her ring there does, or else nothing" {
  set_time_limit(120s)
  (book, id) = (each(three_heaps(), roc_under_a_heap()), ShipId(each(0..3)))
  (tab, position) = (resume(book), book.replay().game)
  start = goal_label(position, position.goals(id).last() else panic("she can't sail"))
  tab.click(card(position.ships[id].name()))
  tab.click(start)
  turn(tab, :half_out)
  if tab.is_enabled("Drive the spare nail") { tab.click("Drive the spare nail") }

  for heap in all_spots.filter(it => position.heap(it) > 0) {
    tab.click(start)
    if position.allows(id, :spot(heap)) { tab.click(goal_label(position, :spot(heap))) }
    (by_ring, middle) = (drafted(tab), plot_count(heap))
    for (right, down) in [(0.0, 0.0), (45.0, 0.0), (-45.0, 0.0), (0.0, 45.0), (0.0, -45.0)] {
      tab.click(start)
      press_at(tab, middle.x() + right, middle.y() + down)
      expect drafted(tab) == by_ring
    }
  }
}

test "a heap's number is no stop for the Tab key" {
  tab = resume(three_heaps())
  tab.click(card("Roc"))
  tab.focus(css(".target:last-of-type"))
  tab.press("tab")
  expect tab.count(css(".heap")) == 3 and tab.count(css(".chart :focus")) == 0
  tab.press("shift+tab")
  expect tab.is_focused(css(".target:last-of-type"))
}
