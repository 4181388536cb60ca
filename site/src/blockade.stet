// Which spots a ship needs if she's to make the tide, and when there are few enough to block.
import ./game { Game, ShipId, is_too_slow }
import ./sea { Heading, Spot, all_spots }
import ./ship { Ship }

const few_spots = 3

// The spots that a ship depends on next round. It's empty unless the helm should warn of them.
pub fn spots_at_risk(game: Game, id: ShipId) -> List<Spot> {
  spec boat = game.ships[id]
  spec serving = spots_in_time(boat, game.round + 1)
  spec is_on_her_way = boat.has_sailed
    and boat.place is :at_sea(at)
    and not is_too_slow(game.round, at, boat.heading)
    and not boat.can_reach(:harbor)
  claim if is_on_her_way and serving.size <= 3 { result == serving } else { result.is_empty() }

  ship = game.ships[id]
  spot = ship.spot() else return []
  if not ship.has_sailed or ship.can_reach(:harbor) or is_too_slow(game.round, spot, ship.heading) {
    return []
  }

  spots = spots_in_time(ship, game.round + 1)
  if spots.size <= few_spots { spots } else { [] }
}

// Where a ship could end this round, on an empty sea, and at her best heading still be in time.
// They're listed by ray, and then from the inner lane out.
fn spots_in_time(ship: Ship, round: Int) -> List<Spot> {
  claim every spot in result {
    ship.can_reach(:spot(spot)) and any heading: Heading { not is_too_slow(round, spot, heading) }
  }

  // If these are all taken, she's too slow wherever else she goes, and however she turns.
  claim every spot: Spot {
    every heading: Heading {
      if ship.can_reach(:spot(spot)) and not result.has(spot) { is_too_slow(round, spot, heading) }
    }
  }

  all_spots.filter(
    spot => ship.can_reach(:spot(spot)) and Heading.all.any(it => not is_too_slow(round, spot, it))
  )
}
