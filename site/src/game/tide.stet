// When the harbor closes, and whether a ship can get there before that.
part of game

// The harbor closes after this round.
pub const last_round = 7

// Whether a ship that ends this round like this can no longer get home before the harbor closes,
// even on an empty sea. This is what the page calls "Too slow".
pub fn is_too_slow(round: Int, spot: Spot, heading: Heading) -> Bool {
  round + orders_to_harbor(spot, heading) > last_round
}

// The same question, of an order that's given in this round. Landing is never too slow.
pub fn Order.is_too_slow(self, round: Int) -> Bool {
  @goal is :spot(spot) and is_too_slow(round, spot, @heading)
}

// The opponent's rougher guess, for a ship that gets this far in this round. It knows no lane or
// heading, and gives her the inner lane's speed from there on, so it can disagree with
// `is_too_slow`: a ship that's turned out in the outer lane may be too slow without seeming so.
pub fn seems_too_slow(round: Int, progress: Int) -> Bool {
  round > last_round or progress + Lane.inner.speed * (last_round - round) < finish
}
