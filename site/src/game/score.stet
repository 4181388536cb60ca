// The score, which is the crates that each side has landed.
part of game

pub fn Game.landed(self, side: Side) -> Int {
  @ships.sum(ship => if ship.side == side and ship.place == :landed {
    ship.hull.crates()
  } else {
    0
  })
}

// It's none until the race is over, and for a draw.
pub fn Game.winner(self) -> Side? {
  claim every side: Side {
    (result == side) == (@is_over() and @landed(side) > @landed(side.other()))
  }

  lead = @landed(:saffron) - @landed(:pearl)
  if not @is_over() or lead == 0 { return none }
  if lead > 0 { :saffron } else { :pearl }
}

// The crates on a side's ships that are still in the race.
pub fn Game.at_stake(self, side: Side) -> Int {
  if @is_over() { return 0 }
  @ships.sum(ship => if ship.side == side and ship.is_racing() { ship.hull.crates() } else { 0 })
}

// Only a landing before the harbor closes scores, and it scores the crates that are aboard.
spec fn order_obeys_score(before: Game, order: Order, after: Game) -> Bool {
  sent = before.ships[order.ship]
  after.round <= last_round and every side: Side {
    has_scored = order.goal == :harbor and side == sent.side
    after.landed(side) == before.landed(side) + if has_scored { sent.hull.crates() } else { 0 }
  }
}

// Crates that have landed are safe.
spec fn pull_obeys_score(before: Game, after: Game) -> Bool {
  every side: Side { after.landed(side) == before.landed(side) }
}
