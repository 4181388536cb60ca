// Only this module's tests can write a Game's fields, so helpers/positions.tests builds on this.
// The tests of each rule are beside it, in game/.
pub fn altered(
  game: Game,
  ships: List<Ship>? = none,
  round: Int? = none,
  has_salvage: Bool? = none,
  more_adrift: List<Spot> = [],
) -> Game {
  Game {
    ..game,
    ships: ships else game.ships,
    round: round else game.round,
    has_salvage: has_salvage else game.has_salvage,
    adrift: game.adrift + more_adrift,
  }
}
