// When the harbor closes, and whether a ship can get there before that.
part of game

// The harbor closes after this round.
pub const last_round = 7

// Whether a ship that ends this round like this can no longer get home before the harbor closes.
pub fn misses_tide(round: Int, spot: Spot, heading: Heading) -> Bool {
  round + orders_to_harbor(spot, heading) > last_round
}

pub fn Game.is_too_late(self, spot: Spot, heading: Heading) -> Bool {
  misses_tide(@round, spot, heading)
}
