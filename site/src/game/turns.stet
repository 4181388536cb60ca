// Whose turn it is, when the mountain is due, and when the race is over.
part of game

pub fn Game.is_over(self) -> Bool {
  claim result == (@round == 8 or every ship in @ships { ship.place is :landed | :sunk(_) })

  @round > last_round or not @ships.any(ship => ship.is_racing())
}

pub spec fn has_ship_to_sail(ships: [Ship], side: Side) -> Bool {
  any ship in ships { ship.side == side and ship.awaits_order() }
}

// The side that has to give an order. It's none when the mountain is due, or the race is over.
pub fn Game.turn(self) -> Side? {
  claim (result is none) == (@is_over() or @is_pull_due())
  claim if result is some(side) { has_ship_to_sail(@ships, side) }

  if @is_over() { return none }
  [@next, @next.other()].first_where(
    side => @ships.any(it => it.side == side and it.awaits_order())
  )
}

pub fn Game.is_pull_due(self) -> Bool { not @is_over() and not @ships.any(it => it.awaits_order()) }

pub fn Game.may_sail(self, id: ShipId) -> Bool {
  @ships[id].awaits_order() and @turn() == @ships[id].side
}

pub fn Game.ready_ships(self) -> List<ShipId> {
  claim every id: ShipId { result.has(id) == @may_sail(id) }
  claim result.is_empty() == (@turn() is none)

  List.filled_by(ship_count, id => ShipId(id)).filter(id => @may_sail(id))
}

spec fn order_obeys_turns(before: Game, order: Order, after: Game) -> Bool {
  sent = before.ships[order.ship]

  // No ship sails twice in a round, so shelter behind one that has sailed can't be taken away.
  sails_once = not sent.has_sailed and after.ships[order.ship].has_sailed

  // The other side is next, if it has a ship to sail.
  passes_turn = every side: Side {
    if side != sent.side and has_ship_to_sail(after.ships, side) { after.turn() == side }
  }

  after.round == before.round and sails_once and passes_turn
}

spec fn pull_obeys_turns(before: Game, after: Game) -> Bool {
  // Every ship gets a new order before the next pull.
  begins_round = after.round == before.round + 1
    and not after.is_pull_due()
    and every ship in after.ships { not ship.has_sailed }

  // The sides take turns to open a round.
  opener = if before.round % 2 == 1 { Side.pearl } else { Side.saffron }
  may_open = not after.is_over() and has_ship_to_sail(after.ships, opener)
  begins_round and (not may_open or after.turn() == opener)
}
