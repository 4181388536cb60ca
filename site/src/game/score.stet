// The score, which is the crates that each side has landed.
part of game

pub fn Game.landed(self, side: Side) -> Int {
  @ships.sum(ship => if ship.side == side and ship.place == :landed {
    ship.hull.crates()
  } else {
    0
  })
}

// It's none until the race is over, and for a draw.
pub fn Game.winner(self) -> Side? {
  claim every side: Side {
    (result == side) == (@is_over() and @landed(side) > @landed(side.other()))
  }

  lead = @landed(:saffron) - @landed(:pearl)
  if not @is_over() or lead == 0 { return none }
  if lead > 0 { :saffron } else { :pearl }
}

// The crates on a side's ships that are still in the race.
pub fn Game.at_stake(self, side: Side) -> Int {
  if @is_over() { return 0 }
  @ships.sum(ship => if ship.side == side and ship.is_racing() { ship.hull.crates() } else { 0 })
}
