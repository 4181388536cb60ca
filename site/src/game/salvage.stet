// Salvage: the crates that fall into the water, and the ships that haul them out.
part of game

// How many crates are adrift at a spot.
pub fn Game.heap(self, spot: Spot) -> Int { @adrift.count(it => it == spot) }

pub fn Game.heap_spots(self) -> List<Spot> { all_spots.filter(spot => @adrift.has(spot)) }

// How many crates a ship would haul aboard, if she were ordered to this goal.
pub fn Game.haul(self, id: ShipId, goal: Goal) -> Int {
  claim if goal is :spot(spot) and not @ships[id].has_sailed {
    result == min(@heap(spot), @ships[id].hull.planks.count(plank => plank.crates == 0))
  } else {
    result == 0
  }

  :spot(spot) = goal else return 0
  if @ships[id].has_sailed { 0 } else { min(@heap(spot), spare_planks(@ships[id].hull)) }
}

fn Game.haul_aboard(edit self, id: ShipId, goal: Goal) {
  claim every other, ship in old @ships { @ships[other].can_be_mended() == ship.can_be_mended() }

  :spot(spot) = goal else return
  crates = @haul(id, goal)
  @adrift = left_adrift(@adrift, spot, crates)
  @ships[id] = @ships[id].laden_with(crates)
}

// The crates that are in the water once the planks have fallen, and before any of them drifts.
fn Game.in_water(self) -> List<Spot> {
  claim result.size == @adrift.size + @ships.sum(ship => spilled(@ships, ship))

  // Each falls at its own ship's spot, even if she sinks.
  claim every spot: Spot {
    result.count(it => it == spot)
      == @heap(spot)
        + @ships.sum(ship => if ship.spot() == spot { spilled(@ships, ship) } else { 0 })
  }

  var crates = copy @adrift
  for id, ship in @ships {
    invariant every at: Spot {
      crates.count(it => it == at)
        == @heap(at) + @ships[..id].sum(it => if it.spot() == at { spilled(@ships, it) } else { 0 })
    }

    if ship.spot() is some(spot) and @forecast(id) is some(loss) {
      crates.grow_by(loss.crates(), spot)
    }
  }

  crates
}

// How many crates a pull would take from one of these ships.
spec fn spilled(ships: [Ship], ship: Ship) -> Int {
  if ship.has_sailed
      and ship.place is :at_sea(at)
      and not ship.hull.nails.is_empty()
      and not is_behind_one_that_sailed(ships, at) {
    ship.loss_in(at.lane).crates()
  } else {
    0
  }
}

proof fn spills_add_up(ships: [Ship], pulled: [Ship], spill: fn(Ship) -> Int) {
  require pulled.size == ships.size
  require every id, ship in ships { pulled[id].hull.crates() + spill(ship) == ship.hull.crates() }
  claim pulled.sum(it => it.hull.crates()) + ships.sum(spill) == ships.sum(it => it.hull.crates())

  if not ships.is_empty() { spills_add_up(ships[1..], pulled[1..], spill) }
}

spec fn order_obeys_salvage(before: Game, order: Order, after: Game) -> Bool {
  taken = before.haul(order.ship, order.goal)
  comes_aboard =
    after.ships[order.ship].hull.crates() == before.ships[order.ship].hull.crates() + taken

  // What she hauls comes from the heap where she stops, and from no other.
  comes_from_her_heap = every spot: Spot {
    after.heap(spot) == before.heap(spot) - if order.goal == :spot(spot) { taken } else { 0 }
  }

  // Only a pull sweeps crates away.
  loses_none = after.gone == before.gone

  after.has_salvage == before.has_salvage and comes_aboard and comes_from_her_heap and loses_none
}

spec fn pull_obeys_salvage(before: Game, after: Game) -> Bool {
  // With salvage, every crate in the water drifts, whether it has just fallen or not.
  drifts_all = not after.has_salvage or every spot: Spot {
    after.heap(spot) == before.in_water().count(it => drifted(it) == spot)
  }

  // A crate that's gone never comes back.
  returns_none = after.gone >= before.gone

  // Nothing is hauled in a pull, not even a heap that drifts onto a ship.
  hauls_none = every id, ship in before.ships { after.ships[id].hauled == ship.hauled }

  after.has_salvage == before.has_salvage and drifts_all and returns_none and hauls_none
}
