import test_tabs
import ./helpers/positions { arranged, at, spot, with_hull, with_ship }
import ./helpers/races { friends_after, whale_at_the_harbor_mouth }
import ./helpers/steps { card, resume, saved_order, text_of }
import ./logbook { Logbook }
import ./opponent { choose_order }
import ./ship { Place }

// The orders that the race allows, less those that the admiral rules out.
fn thrifty_orders(game: Game) -> List<Order> {
  var orders = List<Order>()
  for ship in game.ready_ships() {
    for goal in game.goals(ship) {
      orders.append(Heading.all.map(heading => Order { ship, goal, heading }))
    }
  }

  orders.filter(order => not wastes_crates(game, order))
}

// The order that Hint sets on the page, the admiral's as its ties fall in twenty ways, and all
// those that it picks from.
fn advice(book: Logbook) -> List<Order> {
  (tab, position) = (resume(book), book.replay().game)
  tab.click("Hint")
  tab.click("Give the order")
  orders = [saved_order(tab, book.moves.size)]
    + List.filled_by(20, seed => choose_order(position, :admiral, seed))
  orders.map(order => order else panic("no order was given")) + thrifty_orders(position)
}

fn headings_to(orders: [Order], ship: ShipId, goal: Goal) -> List<Heading> {
  Heading.all.filter(heading => orders.has(Order { ship, goal, heading }))
}

// It's round 6, and Whale has 7 crates at ray 14 middle.
fn whale_a_move_from_home() -> Logbook {
  friends_after([
    "Roc 4 inner, Minnow 3 inner, Falcon 3 middle, Dolphin 2 middle half_in, Hoopoe 2 outer, Whale 2 inner",
    "Minnow 7 inner half_out, Hoopoe 5 middle, Whale 6 inner half_out, Falcon 6 middle, Dolphin 5 inner half_in, Roc 7 middle",
    "Roc 11 inner half_out, Whale 9 inner half_out, Falcon 10 inner half_in, Minnow 8 middle, Hoopoe 7 middle, Dolphin 8 inner half_in",
    "Whale 11 middle, Falcon 13 inner half_in, Minnow 12 inner half_out, Roc 14 inner half_out, Dolphin 11 inner half_in, Hoopoe 10 inner half_out",
    "Falcon 16 inner half_in, Dolphin 13 inner half_in, Hoopoe 12 middle half_in, Whale 14 middle, Roc 17 inner hard_in, Minnow 14 inner half_out",
    "Dolphin 15 inner, Falcon 18 inner half_in",
  ])
}

test "an order keeps the crates that the helm shows her left with" with test_tabs {
  book = whale_a_move_from_home()
  orders = Heading.all.map(heading => Order { ship: 5, goal: spot(17, :middle), heading })
  expect orders.map(order => crates_kept(book.replay().game, order)) == [7, 4, 4, 6, 0]

  tab = resume(book)
  tab.click(card("Whale"))
  tab.click("Ray 17, middle lane")
  expect text_of(tab, ".helm h2") == "Whale baghlah, 7 crates"
  expect text_of(tab, ".headings .toll")
    == "Lose a nail | Lose 3 crates | Lose 3 crates | Lose 1 crate | Lose 2 crates"
  expect text_of(tab, ".headings button:has(.late) b") == "Hard out"
}

test "Whale is only sent to ray 17 middle hard in, which keeps all her crates" with test_tabs {
  set_time_limit(120s)
  expect headings_to(advice(whale_a_move_from_home()), 5, spot(17, :middle)) == [:hard_in]
}

test "Whale isn't kept from landing at a spot where she blocks and shelters nobody" with test_tabs {
  set_time_limit(120s)
  orders = advice(whale_at_the_harbor_mouth())
  for goal in [spot(16, :middle), spot(16, :outer), spot(17, :outer)] {
    expect headings_to(orders, 5, goal).is_empty()
  }

  expect not headings_to(orders, 5, :harbor).is_empty()
  expect headings_to(orders, 3, spot(16, :middle)) == [:half_in]
}

// Roc has the hull and spot of Whale at the harbor mouth, and at ray 16 middle she'd lose 3 crates
// of 7. One other ship is at sea.
fn may_stay_out(other: ShipId, place: Place, has_sailed: Bool) -> Bool {
  var places = List.filled(6, Place.landed)
  places[2] = at(15, :middle)
  places[other] = place
  start = arranged(places, waiting: if has_sailed { [2] } else { [2, other] }, round: 6)
  game = with_hull(start, 2, whale_at_the_harbor_mouth().replay().game.ships[5].hull)
  thrifty_orders(game).has(Order { ship: 2, goal: spot(16, :middle), heading: :ahead })
}

test "a ship that could land may stay out in shelter, or to block a rival" {
  rival: ShipId = 3
  expect may_stay_out(rival, at(16, :inner), true)
  expect may_stay_out(rival, at(13, :middle), false)
  expect not may_stay_out(rival, at(13, :middle), true)
  expect not may_stay_out(rival, at(12, :middle), false)
  expect not may_stay_out(rival, at(16, :outer), true)
}

test "a ship that could land may stay out to shelter a friend, but not to block one" {
  friend: ShipId = 0
  expect may_stay_out(friend, at(16, :outer), true)
  expect may_stay_out(friend, at(14, :outer), false)
  expect not may_stay_out(friend, at(14, :outer), true)
  expect not may_stay_out(friend, at(13, :outer), false)
  expect not may_stay_out(friend, at(13, :inner), false)
}

// The crates that an order in round 6 would bring home, if each ship that has yet to sail left the
// sea. The race itself makes the pull.
fn sure_to_land(take game: Game, order: Order) -> Int {
  if not game.give(order) { panic("the order was refused") }
  for id, ship in copy game.ships {
    if ship.awaits_order() { game = with_ship(game, id, ship.sailed_to(:harbor, :ahead)) }
  }

  _ = game.pull()
  ship = game.ships[order.ship]
  if ship.place == :landed or ship.can_reach(:harbor) { ship.hull.crates() } else { 0 }
}

test "an admiral's ship lands all that any heading at her spot in round 6 was sure to bring home" {
  set_time_limit(120s)
  var game = Game(has_salvage: each(false, true)), owed = List.filled(6, 0)
  seed = each(0..20)
  while choose_order(game, if game.round < 5 { :deckhand } else { :admiral }, seed) is some(order) {
    if game.round == 6 {
      turned = Heading.all.map(heading => Order { ..order, heading })
      sure = turned.map(it => sure_to_land(game, it))
      expect turned.map(it => crates_kept(game, it)) == sure
      owed[order.ship] = sure.max() else 0
    }

    expect game.give(order)
    _ = game.pull()
  }

  expect owed.sum() > 0
  for id, ship in game.ships {
    expect owed[id] == 0 or (ship.place == :landed and ship.hull.crates() >= owed[id])
  }
}

test "Dolphin is only sent to ray 15 middle ahead, the one heading that's in time" with test_tabs {
  set_time_limit(120s)
  book = friends_after([
    "Roc 4 inner, Whale 3 middle, Hoopoe 3 inner, Minnow 2 inner half_in, Falcon 1 outer, Dolphin 2 middle",
    "Whale 7 inner, Roc 6 middle half_out, Minnow 5 inner, Falcon 4 middle, Dolphin 5 middle, Hoopoe 4 inner half_in",
    "Hoopoe 4 inner half_out, Whale 11 inner, Falcon 7 inner, Minnow 7 middle, Roc 8 middle hard_in, Dolphin 9 inner",
    "Dolphin 12 middle, Roc 10 inner half_out, Whale 14 inner half_in, Falcon 11 inner, Minnow 10 middle, Hoopoe 7 inner",
    "Falcon 13 middle, Whale 16 inner, Hoopoe 11 inner, Dolphin 14 outer, Roc 13 inner half_out, Minnow 14 inner half_out",
  ])
  expect headings_to(advice(book), 4, spot(15, :middle)) == [:ahead]
}

test "in round 5, Falcon isn't turned hard out at ray 13 middle, which is too slow" with test_tabs {
  set_time_limit(120s)
  book = friends_after([
    "Hoopoe 3 middle, Whale 2 outer, Roc 2 middle, Minnow 4 inner half_in, Falcon 3 inner, Dolphin 2 inner",
    "Minnow 5 inner half_in, Hoopoe 6 inner half_in, Whale 5 middle, Falcon 7 inner, Dolphin 3 middle, Roc 4 outer half_out",
    "Falcon 10 inner half_out, Minnow 5 inner, Hoopoe 7 inner, Dolphin 5 outer, Roc 4 outer, Whale 8 inner",
    "Minnow 9 inner, Hoopoe 10 middle, Whale 11 inner half_out, Falcon 12 inner, Dolphin 7 outer, Roc 6 outer",
  ])
  expect headings_to(advice(book), 1, spot(13, :middle)) == [:hard_in, :half_in, :ahead, :half_out]
}
