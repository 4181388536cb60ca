// Positions and hulls that tests set up by hand, without sailing a race to reach them.
import ../game { Game, ShipId, altered, ship_count }
import ../hull { Hull }
import ../sea { Goal, Heading, Lane, Ray, Spot, all_spots, mountain_from }
import ../ship { Place, Ship }
import ../shipyard { Design, build }

pub fn spot(ray: Ray, lane: Lane) -> Goal { :spot(Spot { ray, lane }) }

pub fn at(ray: Ray, lane: Lane) -> Place { :at_sea(Spot { ray, lane }) }

// A race whose ships are in these places, and have all sailed except for those that are `waiting`.
pub fn arranged(places: [Place], waiting: [Int] = [], round: Int = 1) -> Game {
  var ships = copy Game().ships
  for id, place in places {
    ships[id].place = place
    ships[id].has_sailed = not waiting.has(id)
    if place is :sunk(_) { ships[id].hull = Hull { planks: [], nails: [] } }
  }

  altered(Game(), ships: ships, round: round)
}

// A race in which every ship but this one has landed.
pub fn alone(id: ShipId, place: Place, has_sailed: Bool = false, round: Int = 1) -> Game {
  var places = List.filled(ship_count, Place.landed)
  places[id] = place
  arranged(places, waiting: if has_sailed { [] } else { [id] }, round: round)
}

pub fn with_ship(game: Game, id: ShipId, boat: Ship) -> Game {
  var ships = copy game.ships
  ships[id] = boat
  altered(game, ships: ships)
}

pub fn with_hull(game: Game, id: ShipId, fitted: Hull) -> Game {
  with_ship(game, id, Ship { ..game.ships[id], hull: fitted })
}

pub fn with_empty_ship(game: Game, id: ShipId) -> Game {
  var emptied = copy game.ships[id].hull
  for edit plank in emptied.planks { plank.crates = 0 }
  with_hull(game, id, emptied)
}

pub fn with_salvage(game: Game) -> Game { altered(game, has_salvage: true) }

pub fn with_heap(game: Game, ray: Ray, lane: Lane, crates: Int) -> Game {
  altered(with_salvage(game), more_adrift: List.filled(crates, Spot { ray, lane }))
}

// The heaps that are adrift, as in "2 at 7 middle, 3 at 9 middle".
pub fn heaps(game: Game) -> Text {
  all_spots
    .filter(it => game.heap(it) > 0)
    .map(it => "{game.heap(it)} at {it.ray} {it.lane.name}")
    .join(", ")
}

// A hull after a pull in the inner lane at each of these headings, or until her nails run out.
pub fn worn(design: Design, headings: [Heading]) -> Hull {
  var left = build(design)
  for heading in headings {
    if left.nails.is_empty() { break }
    left = left.pulled_toward(mountain_from(:inner, heading)).left
  }

  left
}

// The planks that have a crate which they weren't built with.
pub fn filled(boat: Hull, design: Design) -> List<Int> {
  boat.planks.filter(it => not build(design).planks.has(it)).map(it => Int(it.id))
}
