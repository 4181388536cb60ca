import test_tabs
import ./draft { saved_order }
import ./game { Order, spot }
import ./logbook { Logbook }
import ./opponent { choose_order }
import ./sea { Heading }
import ./steps { after_orders, card, resume, text_of }

fn friends_after(rounds: [Str]) -> Logbook {
  after_orders(Logbook { rival: none }, rounds.join(", "))
}

// The order that Hint sets on the page, and the admiral's as its ties fall in twenty ways.
fn advice(book: Logbook) -> List<Order> {
  (tab, position) = (resume(book), book.replay().game)
  tab.click("Hint")
  tab.click("Give the order")
  orders = [saved_order(tab, book.moves.size)]
    + List.filled_by(20, seed => choose_order(position, :admiral, seed))
  orders.map(order => order else panic("no order was given"))
}

// It's round 6, and Whale has 7 crates at ray 14 middle.
fn whale_a_move_from_home() -> Logbook {
  friends_after([
    "Roc 4 inner, Minnow 3 inner, Falcon 3 middle, Dolphin 2 middle half_in, Hoopoe 2 outer, Whale 2 inner",
    "Minnow 7 inner half_out, Hoopoe 5 middle, Whale 6 inner half_out, Falcon 6 middle, Dolphin 5 inner half_in, Roc 7 middle",
    "Roc 11 inner half_out, Whale 9 inner half_out, Falcon 10 inner half_in, Minnow 8 middle, Hoopoe 7 middle, Dolphin 8 inner half_in",
    "Whale 11 middle, Falcon 13 inner half_in, Minnow 12 inner half_out, Roc 14 inner half_out, Dolphin 11 inner half_in, Hoopoe 10 inner half_out",
    "Falcon 16 inner half_in, Dolphin 13 inner half_in, Hoopoe 12 middle half_in, Whale 14 middle, Roc 17 inner hard_in, Minnow 14 inner half_out",
    "Dolphin 15 inner, Falcon 18 inner half_in",
  ])
}

test "an order keeps the crates that the helm shows her left with" with test_tabs {
  book = whale_a_move_from_home()
  orders = Heading.all.map(heading => Order { ship: 5, goal: spot(17, :middle), heading })
  expect orders.map(order => crates_kept(book.replay().game, order)) == [7, 4, 4, 6, 0]

  tab = resume(book)
  tab.click(card("Whale"))
  tab.click("Ray 17, middle lane")
  expect text_of(tab, ".helm h2") == "Whale baghlah, 7 crates"
  expect text_of(tab, ".headings .toll")
    == "Lose a nail | Lose 3 crates | Lose 3 crates | Lose 1 crate | Lose 2 crates"
  expect text_of(tab, ".headings button:has(.late) b") == "Hard out"
}

test "Whale is only sent to ray 17 middle hard in, which keeps all her crates" with test_tabs {
  set_time_limit(120s)
  for order in advice(whale_a_move_from_home()) {
    if order.ship == 5 and order.goal == spot(17, :middle) { expect order.heading == :hard_in }
  }
}

// Round 6 is about to open, and Whale could land 7 crates from ray 15 middle.
fn whale_at_the_harbor_mouth() -> Logbook {
  friends_after([
    "Hoopoe 4 inner, Minnow 3 inner, Falcon 3 middle, Dolphin 2 middle, Roc 2 inner, Whale 2 outer",
    "Minnow 6 middle, Falcon 7 inner half_in, Dolphin 6 inner half_in, Hoopoe 8 inner half_out, Whale 5 middle, Roc 5 inner half_out",
    "Falcon 10 inner half_in, Whale 9 inner, Hoopoe 11 inner half_out, Minnow 9 middle, Roc 8 inner half_out, Dolphin 7 inner half_in",
    "Whale 13 inner half_out, Hoopoe 12 middle, Minnow 12 inner half_out, Roc 11 inner hard_in, Dolphin 9 inner half_in, Falcon 10 inner half_in",
    "Hoopoe 16 inner half_out, Whale 15 middle, Falcon 13 inner half_in, Minnow 15 inner half_out, Roc 12 inner, Dolphin 11 inner",
  ])
}

test "Whale isn't kept from landing at a spot where she blocks and shelters nobody" with test_tabs {
  set_time_limit(120s)
  for order in advice(whale_at_the_harbor_mouth()) {
    if order.ship == 5 {
      expect not [spot(16, :middle), spot(16, :outer), spot(17, :outer)].has(order.goal)
    }

    if order.ship == 3 and order.goal == spot(16, :middle) { expect order.heading == :half_in }
  }
}
