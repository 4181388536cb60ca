// One side's score, and a card for each of its ships.
import ./diagram { Diagram }
import ./game { Game, ShipId }
import ./ship { Side }
import ./words { ship_status }

pub view Fleet(game: Game, side: Side, captain: Str) {
  <section
    class="fleet {side.name}"
    class.to-move={game.turn() == side}
    aria-label="{side.label} fleet"
  >
    <header>
      <h2>{side.label} " " <small>{captain}</small></h2>
      <p class="score"><b>{game.landed(side)}</b> " landed · {game.at_stake(side)} to come"</p>
    </header>
    <ul>
      for id, ship in game.ships key id {
        if ship.side == side { <ShipCard game={game} id={id}/> }
      }
    </ul>
  </section>
}

view ShipCard(game: Game, id: ShipId) {
  ship = game.ships[id]
  threat = game.forecast(id)

  <li data-ship={ship.name()} class.at-risk={threat is not none}>
    <svg
      viewBox="-108 -68 228 136"
      role="img"
      aria-label="{words.crates(ship.hull.crates())}, {ship.hull.nails.size.with_noun("nail", "nails")}"
    >
      <Diagram ship={ship} threat={threat}/>
    </svg>
    <b>{ship.name()}</b>
    <small>{ship_status(game, id)}</small>
  </li>
}
