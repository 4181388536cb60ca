// Which ships the mountain reaches, and what it does to them.
part of game

// This is the brief's "first ship on a ray": no other on that ray is nearer to the mountain.
pub spec fn is_first(ships: [Ship], spot: Spot) -> Bool {
  every other in ships {
    if other.place is :at_sea(near) { near.ray != spot.ray or near.lane.radius >= spot.lane.radius }
  }
}

pub spec fn is_behind_one_that_sailed(ships: [Ship], spot: Spot) -> Bool {
  any other in ships {
    other.has_sailed
      and other.place is :at_sea(near)
      and near.ray == spot.ray
      and near.lane.radius < spot.lane.radius
  }
}

// The ship that will take the pull in place of one at this spot. One that has yet to sail this
// round doesn't count, since it may leave.
pub fn Game.shield(self, spot: Spot) -> ShipId? {
  claim if every ship in @ships { not ship.awaits_order() } {
    (result is none) == is_first(@ships, spot)
  }

  // Even in the middle of a round, it's the first on the ray of those that have sailed.
  claim (result is none) == not is_behind_one_that_sailed(@ships, spot)
  claim if result is some(id) {
    @ships[id].has_sailed
      and @ships[id].place is :at_sea(near)
      and near.ray == spot.ray
      and near.lane.radius < spot.lane.radius
      and is_first(@ships.filter(ship => ship.has_sailed), near)
  }

  if spot.lane == :inner { return none }
  innermost = @settled_at(Spot { ..spot, lane: :inner })
  if innermost is not none or spot.lane == :middle { return innermost }
  @settled_at(Spot { ..spot, lane: :middle })
}

fn Game.settled_at(self, spot: Spot) -> ShipId? {
  claim (result is none) == every ship in @ships { not ship.has_sailed or ship.spot() != spot }

  for id, ship in @ships {
    if ship.has_sailed and ship.spot() == spot { return id }
  }

  none
}

// What a ship that has sailed will lose this round, unless another comes to shelter it.
pub fn Game.forecast(self, id: ShipId) -> Loss? {
  // She's never shown as safe when she isn't, or at risk when she's safe, at any time in the round.
  spec ship = @ships[id]
  claim if ship.has_sailed
      and ship.place is :at_sea(at)
      and not is_behind_one_that_sailed(@ships, at) {
    result == ship.loss_in(at.lane)
  } else {
    result is none
  }

  spot = try @ships[id].spot()
  if not @ships[id].has_sailed or @shield(spot) is not none { return none }
  @ships[id].loss_in(spot.lane)
}

// A ship that has no nail left is a bare keel, and sinks.
fn Game.after_pull(self, id: ShipId) -> Ship {
  var ship = Ship { ..@ships[id], has_sailed: false }
  if @forecast(id) is some(loss) {
    ship.lost += loss.crates()
    ship.last_drawn = loss.nail
    ship.hull = loss.left
  }

  if ship.hull.nails.is_empty() and ship.spot() is some(spot) { ship.place = :sunk(spot) }
  ship
}

spec fn pull_obeys_shelter(before: Game, after: Game) -> Bool {
  // The first ship on each ray loses its nearest nail, once, and every other hull is untouched.
  strikes_first_ships = every id, ship in before.ships {
    if ship.place is :at_sea(spot) and is_first(before.ships, spot) {
      after.ships[id].hull == ship.loss_in(spot.lane).left
    } else {
      after.ships[id].hull == ship.hull and after.ships[id].place == ship.place
    }
  }

  // However the ships lie, no ray harms two of them.
  strikes_one_a_ray = every i, a in before.ships {
    every j, b in before.ships {
      if i != j and a.spot()?.ray == b.spot()?.ray {
        after.ships[i].hull == a.hull or after.ships[j].hull == b.hull
      }
    }
  }

  // What was forecast is what happens.
  is_as_forecast = every id, ship in before.ships {
    after.ships[id].hull == (before.forecast(id)?.left else ship.hull)
  }

  strikes_first_ships and strikes_one_a_ray and is_as_forecast
}
