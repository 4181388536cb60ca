// The ways of losing crates that do a side no good, which the admiral and Hint never take.
import ./game { Game, Order, ShipId, is_too_slow, last_round }
import ./sea { Goal, Heading, Lane, Spot }
import ./ship { Ship }

// After this round's pull, all that's left for a ship to do is to land.
pub const last_round_at_sea = last_round - 1

// The crates that the helm shows her left with after any haul and the pull, or none if it calls her
// too slow. Like the helm, this asks the race as the order would leave it.
pub fn crates_kept(game: Game, order: Order) -> Int {
  if order.is_too_slow(game.round) { return 0 }
  var after = copy game
  if not after.give(order) { panic("that order isn't allowed") }
  (after.forecast(order.ship)?.left else after.ships[order.ship].hull).crates()
}

pub spec fn is_thrifty(game: Game, order: Order) -> Bool {
  turns_well(game, order) and lands_if_she_should(game, order)
}

// In round 6, her heading keeps as many crates as any other at that spot. In any round, it's only
// too slow if no other keeps a crate.
spec fn turns_well(game: Game, order: Order) -> Bool {
  is_late = order.goal is :spot(at) and is_too_slow(game.round, at, order.heading)
  every heading: Heading {
    otherwise = crates_kept(game, Order { ..order, heading })
    (game.round != 6 or crates_kept(game, order) >= otherwise) and not (is_late and otherwise > 0)
  }
}

// A ship that could land only stays out in round 6 if she loses nothing by it, or may block a rival
// or shelter a friend. In round 7 she only stays out if she's empty.
spec fn lands_if_she_should(game: Game, order: Order) -> Bool {
  ship = game.ships[order.ship]
  :spot(at) = order.goal else return true
  if game.round < 6 or not ship.can_reach(:harbor) { return true }
  if game.round == 7 { return ship.hull.crates() == 0 }
  crates_kept(game, order) >= ship.hull.crates()
    or is_in_rivals_reach(game, order.ship, at)
    or is_before_friend(game, order.ship, at)
}

spec fn is_in_rivals_reach(game: Game, id: ShipId, at: Spot) -> Bool {
  any rival in game.ships {
    rival.side != game.ships[id].side and not rival.has_sailed and rival.can_reach(:spot(at))
  }
}

spec fn is_before_friend(game: Game, id: ShipId, at: Spot) -> Bool {
  any other, friend in game.ships {
    other != id and friend.side == game.ships[id].side and any lane: Lane {
      behind = Spot { ray: at.ray, lane }
      lane.radius > at.lane.radius
        and if friend.has_sailed {
          friend.place == :at_sea(behind)
        } else {
          friend.can_reach(:spot(behind))
        }
    }
  }
}

// The orders that the race allows, less those that waste crates.
pub fn thrifty_orders(game: Game) -> List<Order> {
  claim result.is_empty() == (game.turn() is none)
  claim every order in result {
    game.allows(order.ship, order.goal) and not order.drives_spare
  }

  claim every order in result { is_thrifty(game, order) }

  var orders = List<Order>()
  for ship in game.ready_ships() {
    for goal in game.goals(ship) { orders.append(thrifty_orders_to(game, ship, goal)) }

    // If she can land, that's one order for her. If she can't, there's one to each of her goals.
    prove not orders.is_empty() by { cases game.allows(ship, :harbor) }
  }

  orders
}

fn thrifty_orders_to(game: Game, ship: ShipId, goal: Goal) -> List<Order> {
  require game.allows(ship, goal)
  claim if goal == :harbor or not game.ships[ship].can_reach(:harbor) { not result.is_empty() }
  claim every order in result {
    order == Order { ship, goal, heading: order.heading } and is_thrifty(game, order)
  }

  well_turned(game, ship, goal).filter(order => not does_better_to_land(game, order))
}

// She takes the same spot at any heading, so none blocks or shelters more than another.
fn well_turned(game: Game, ship: ShipId, goal: Goal) -> List<Order> {
  claim not result.is_empty()
  claim every order in result {
    order == Order { ship, goal, heading: order.heading } and turns_well(game, order)
  }

  orders = Heading.all.map(heading => Order { ship, goal, heading })
  kept = orders.map(order => crates_kept(game, order))
  most = kept.max() else panic("there are five headings")

  // Until her last pull, a heading that keeps fewer crates now may save more later.
  may_pay_later = game.round < last_round_at_sea
  orders.filter(
    order => kept[Int(order.heading)] == most
      or (may_pay_later and not order.is_too_slow(game.round))
  )
}

fn does_better_to_land(game: Game, order: Order) -> Bool {
  require game.allows(order.ship, order.goal)
  claim result == not lands_if_she_should(game, order)

  ship = game.ships[order.ship]
  :spot(spot) = order.goal else return false
  if game.round < last_round_at_sea or not ship.can_reach(:harbor) { return false }
  if game.round == last_round { return ship.hull.crates() > 0 }
  crates_kept(game, order) < ship.hull.crates()
    and not could_block_or_shelter(game, order.ship, spot)
}

fn could_block_or_shelter(game: Game, id: ShipId, spot: Spot) -> Bool {
  require game.allows(id, :spot(spot))
  claim result == (is_in_rivals_reach(game, id, spot) or is_before_friend(game, id, spot))

  for other, ship in game.ships {
    if ship.side != game.ships[id].side {
      if may_end_round_at(ship, spot) { return true }
    } else if other != id and may_end_round_behind(ship, spot) {
      return true
    }
  }

  false
}

fn may_end_round_at(ship: Ship, spot: Spot) -> Bool {
  if ship.has_sailed { ship.spot() == spot } else { ship.can_reach(:spot(spot)) }
}

fn may_end_round_behind(ship: Ship, spot: Spot) -> Bool {
  Lane.all.any(
    lane => lane.radius > spot.lane.radius and may_end_round_at(ship, Spot { ..spot, lane })
  )
}
