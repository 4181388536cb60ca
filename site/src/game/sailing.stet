// Where a ship may be sent, and how she lies once she has sailed.
part of game

pub fn Game.allows(self, id: ShipId, goal: Goal) -> Bool {
  spec is_taken = goal is :spot(spot)
    and any other, ship in @ships { other != id and ship.place == :at_sea(spot) }
  claim result
    == (@turn() == @ships[id].side
      and not @ships[id].has_sailed
      and @ships[id].can_reach(goal)
      and not is_taken)

  @ships[id].can_reach(goal) and @may_sail(id) and match goal {
    :spot(spot) => @ships[id].spot() == spot or not @ships.any(ship => ship.spot() == spot)
    :harbor => true
  }
}

pub fn Game.goals(self, id: ShipId) -> List<Goal> {
  claim every goal: Goal { result.has(goal) == @allows(id, goal) }

  // The race can't get stuck on a ship that has nowhere to go.
  claim result.is_empty() == not @may_sail(id)

  proof has_somewhere_to_go(self, id)
  all_goals.filter(goal => @allows(id, goal))
}

// These are all within reach of the port, and there's one more of them than there are ships.
const first_spots: List<Spot?> = [
  Spot { ray: 1, lane: :inner }, Spot { ray: 2, lane: :inner }, Spot { ray: 3, lane: :inner },
  Spot { ray: 4, lane: :inner }, Spot { ray: 1, lane: :middle }, Spot { ray: 2, lane: :middle },
  Spot { ray: 3, lane: :middle },
]

pub proof fn has_somewhere_to_go(game: Game, id: ShipId) {
  claim if game.may_sail(id) {
    any goal in all_goals { game.allows(id, goal) }
  }

  if game.may_sail(id) {
    if game.ships[id].spot() is some(here) {
      prove game.allows(id, :spot(here)) and all_goals.has(:spot(here))
    } else {
      taken = game.ships.map(ship => ship.spot())
      if first_spots.first_where(it => not taken.has(it)) is some(some(free)) {
        prove game.allows(id, :spot(free)) and all_goals.has(:spot(free))
      } else {
        pigeonhole(first_spots, it => it, taken)
      }
    }
  }
}

spec fn order_obeys_sailing(before: Game, order: Order, after: Game) -> Bool {
  require not order.drives_spare or before.ships[order.ship].can_be_mended()

  (sent, sailed) = (before.ships[order.ship], after.ships[order.ship])
  readied = if order.drives_spare { sent.mended() } else { sent }
  taken = before.haul(order.ship, order.goal)

  // She goes where she was sent, and lies as she was told to.
  arrives = match order.goal {
    :spot(spot) => sailed == Ship {
      ..readied.laden_with(taken),
      place: :at_sea(spot),
      heading: order.heading,
      has_sailed: true,
    }
    :harbor => sailed.place == :landed
  }

  // Sailing changes her hull only by the spare nail and what she hauls, and changes no other ship.
  changes_no_more = sailed.hull == stowed(readied.hull, taken)
    and every id, ship in before.ships { id == order.ship or after.ships[id] == ship }

  arrives and changes_no_more
}

spec fn pull_obeys_sailing(before: Game, after: Game) -> Bool {
  // A pull moves no ship, except to sink one where she lies when her last nail has gone.
  moves_none = every id, ship in before.ships {
    if ship.place is :at_sea(spot) and after.ships[id].hull.nails.is_empty() {
      after.ships[id].place == :sunk(spot)
    } else {
      after.ships[id].place == ship.place
    }
  }

  // Each ship keeps her heading, so a turn still slows her when she gets her next order.
  turns_none = every id, ship in before.ships {
    after.ships[id].heading == ship.heading
      and after.ships[id].side == ship.side
      and after.ships[id].design == ship.design
  }

  moves_none and turns_none
}
