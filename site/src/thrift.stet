// The ways of losing crates that do a side no good, which the admiral and Hint never take.
import ./game { Game, Order }

// The crates that the helm shows her left with after any haul and the pull, or none if it calls her
// too slow. Like the helm, this asks the race as the order would leave it.
pub fn crates_kept(game: Game, order: Order) -> Int {
  if order.goal is :spot(spot) and game.is_too_late(spot, order.heading) { return 0 }
  var after = copy game
  if not after.give(order) { panic("that order isn't allowed") }
  (after.forecast(order.ship)?.left else after.ships[order.ship].hull).crates()
}
