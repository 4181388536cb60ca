// Where a ship may be sent.
part of game

pub fn Game.allows(self, id: ShipId, goal: Goal) -> Bool {
  spec is_taken = goal is :spot(spot)
    and any other, ship in @ships { other != id and ship.place == :at_sea(spot) }
  claim result
    == (@turn() == @ships[id].side
      and not @ships[id].has_sailed
      and @ships[id].can_reach(goal)
      and not is_taken)

  @ships[id].can_reach(goal) and @may_sail(id) and match goal {
    :spot(spot) => @ships[id].spot() == spot or not @ships.any(ship => ship.spot() == spot)
    :harbor => true
  }
}

pub fn Game.goals(self, id: ShipId) -> List<Goal> {
  claim every goal: Goal { result.has(goal) == @allows(id, goal) }

  // The race can't get stuck on a ship that has nowhere to go.
  claim result.is_empty() == not @may_sail(id)

  proof has_somewhere_to_go(self, id)
  all_goals.filter(goal => @allows(id, goal))
}

// These are all within reach of the port, and there's one more of them than there are ships.
const first_spots: List<Spot?> = [
  Spot { ray: 1, lane: :inner }, Spot { ray: 2, lane: :inner }, Spot { ray: 3, lane: :inner },
  Spot { ray: 4, lane: :inner }, Spot { ray: 1, lane: :middle }, Spot { ray: 2, lane: :middle },
  Spot { ray: 3, lane: :middle },
]

pub proof fn has_somewhere_to_go(game: Game, id: ShipId) {
  claim if game.may_sail(id) {
    any goal in all_goals { game.allows(id, goal) }
  }

  if game.may_sail(id) {
    if game.ships[id].spot() is some(here) {
      prove game.allows(id, :spot(here)) and all_goals.has(:spot(here))
    } else {
      taken = game.ships.map(ship => ship.spot())
      if first_spots.first_where(it => not taken.has(it)) is some(some(free)) {
        prove game.allows(id, :spot(free)) and all_goals.has(:spot(free))
      } else {
        pigeonhole(first_spots, it => it, taken)
      }
    }
  }
}
