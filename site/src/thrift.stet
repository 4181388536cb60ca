// The ways of losing crates that do a side no good. The deckhand rules out one of them, and the
// admiral and Hint rule out others.
import ./game { Game, Order, ShipId, is_too_slow, last_round }
import ./sea { Goal, Heading, Lane, Spot }
import ./ship { Ship }

// After this round's pull, all that's left for a ship to do is to land.
pub const last_round_at_sea = last_round - 1

// No order that a ship is allowed would land her or keep her in time.
pub spec fn is_past_saving(game: Game, id: ShipId) -> Bool {
  every goal: Goal {
    every heading: Heading {
      if game.allows(id, goal) { goal is :spot(at) and is_too_slow(game.round, at, heading) }
    }
  }
}

// What the deckhand rules out: making a laden ship too slow, if she has an order that wouldn't.
pub fn is_needlessly_slow(game: Game, order: Order) -> Bool {
  is_laden(game, order) and order.is_too_slow(game.round) and can_make_tide(game, order.ship)
}

fn is_laden(game: Game, order: Order) -> Bool {
  game.ships[order.ship].hull.crates() > 0 or game.haul(order.ship, order.goal) > 0
}

fn can_make_tide(game: Game, ship: ShipId) -> Bool {
  claim result == not is_past_saving(game, ship)

  game.goals(ship).any(
    goal => Heading.all.any(heading => not Order { ship, goal, heading }.is_too_slow(game.round))
  )
}

// The crates that the helm shows her left with after any haul and the pull, or none if it calls her
// too slow. Like the helm, this asks the race as the order would leave it.
pub fn crates_kept(game: Game, order: Order) -> Int {
  if order.is_too_slow(game.round) { return 0 }
  var after = copy game
  if not after.give(order) { panic("that order isn't allowed") }
  (after.forecast(order.ship)?.left else after.ships[order.ship].hull).crates()
}

pub spec fn is_thrifty(game: Game, order: Order) -> Bool {
  turns_well(game, order) and lands_if_she_should(game, order)
}

// In round 6, her heading keeps as many crates as any other at that spot. In any round, it's only
// too slow if no other keeps a crate.
spec fn turns_well(game: Game, order: Order) -> Bool {
  is_late = order.goal is :spot(at) and is_too_slow(game.round, at, order.heading)
  every heading: Heading {
    otherwise = crates_kept(game, Order { ..order, heading })
    (game.round != 6 or crates_kept(game, order) >= otherwise) and not (is_late and otherwise > 0)
  }
}

// A ship that could land only stays out in round 6 if she loses nothing by it, or may block a rival
// or shelter a friend. In round 7 she only stays out if she's empty.
spec fn lands_if_she_should(game: Game, order: Order) -> Bool {
  ship = game.ships[order.ship]
  :spot(at) = order.goal else return true
  if game.round < 6 or not ship.can_reach(:harbor) { return true }
  if game.round == 7 { return ship.hull.crates() == 0 }
  crates_kept(game, order) >= ship.hull.crates()
    or is_in_rivals_reach(game, order.ship, at)
    or is_before_friend(game, order.ship, at)
}

spec fn is_in_rivals_reach(game: Game, id: ShipId, at: Spot) -> Bool {
  any rival in game.ships {
    rival.side != game.ships[id].side and not rival.has_sailed and rival.can_reach(:spot(at))
  }
}

spec fn is_before_friend(game: Game, id: ShipId, at: Spot) -> Bool {
  any other, friend in game.ships {
    other != id and friend.side == game.ships[id].side and any lane: Lane {
      behind = Spot { ray: at.ray, lane }
      lane.radius > at.lane.radius
        and if friend.has_sailed {
          friend.place == :at_sea(behind)
        } else {
          friend.can_reach(:spot(behind))
        }
    }
  }
}

// What the admiral rules out. The round that it plays out is only a guess, in which such an order
// can come out as well as any, or better.
pub fn wastes_crates(game: Game, order: Order) -> Bool {
  require game.allows(order.ship, order.goal)
  claim result == not is_thrifty(game, order)

  does_better_to_turn(game, order) or does_better_to_land(game, order)
}

// She takes the same spot at any heading, so none blocks or shelters more than another.
fn does_better_to_turn(game: Game, order: Order) -> Bool {
  claim result == not turns_well(game, order)

  // Until her last pull, a heading that keeps fewer crates now may save more later.
  if game.round != last_round_at_sea and not order.is_too_slow(game.round) { return false }
  kept = crates_kept(game, order)
  Heading.all.any(
    heading => heading != order.heading and crates_kept(game, Order { ..order, heading }) > kept
  )
}

fn does_better_to_land(game: Game, order: Order) -> Bool {
  require game.allows(order.ship, order.goal)
  claim result == not lands_if_she_should(game, order)

  ship = game.ships[order.ship]
  :spot(spot) = order.goal else return false
  if game.round < last_round_at_sea or not ship.can_reach(:harbor) { return false }
  if game.round == last_round { return ship.hull.crates() > 0 }
  crates_kept(game, order) < ship.hull.crates()
    and not could_block_or_shelter(game, order.ship, spot)
}

fn could_block_or_shelter(game: Game, id: ShipId, spot: Spot) -> Bool {
  require game.allows(id, :spot(spot))
  claim result == (is_in_rivals_reach(game, id, spot) or is_before_friend(game, id, spot))

  for other, ship in game.ships {
    if ship.side != game.ships[id].side {
      if may_end_round_at(ship, spot) { return true }
    } else if other != id and may_end_round_behind(ship, spot) {
      return true
    }
  }

  false
}

fn may_end_round_at(ship: Ship, spot: Spot) -> Bool {
  if ship.has_sailed { ship.spot() == spot } else { ship.can_reach(:spot(spot)) }
}

fn may_end_round_behind(ship: Ship, spot: Spot) -> Bool {
  Lane.all.any(
    lane => lane.radius > spot.lane.radius and may_end_round_at(ship, Spot { ..spot, lane })
  )
}

// The admiral can only rule out every heading at a goal if the ship could land instead.
pub proof fn some_heading_is_thrifty(game: Game, ship: ShipId, goal: Goal) {
  require game.allows(ship, goal)
  require every heading in Heading.all { wastes_crates(game, Order { ship, goal, heading }) }
  claim goal != :harbor and game.allows(ship, :harbor)
}
