// One side's score, and a card for each of its ships.
import ./diagram { Diagram }
import ./draft
import ./game { Game, ShipId }
import ./race
import ./ship { Side }
import ./words { crates, ship_status }

pub view Fleet(game: Game, side: Side, captain: Str) {
  <section
    class="fleet {side.name}"
    class.to-move={game.turn() == side}
    aria-label="{side.label} fleet"
  >
    <header>
      <h2>{side.label} " " <small>{captain}</small></h2>
      if game.has_spare_nail(side) { <p class="spare">"Spare nail in hand"</p> }
      <p class="score"><b>{game.landed(side)}</b> " landed · {game.at_stake(side)} to come"</p>
    </header>
    <ul>
      for id, ship in game.ships key id {
        if ship.side == side { <ShipCard game={game} id={id}/> }
      }
    </ul>
  </section>
}

view ShipCard(game: Game, id: ShipId) {
  is_being_mended = draft.ship_id == id and draft.drives_spare
  ship = if is_being_mended { game.ships[id].mended() } else { game.ships[id] }
  threat = game.forecast(id)
  nails = ship.hull.nails.size.with_noun("nail", "nails")

  <li data-ship={ship.name()} class.at-risk={threat is not none}>
    <button
      class="plain"
      aria-pressed={draft.ship_id == id}
      disabled={not race.awaits_person or not game.may_sail(id)}
      on.click={draft.pick_ship(id)}
    >
      <svg viewBox="-108 -64 228 128" role="img" aria-label="{crates(ship.hull.crates())}, {nails}">
        <Diagram ship={ship} threat={threat}/>
      </svg>
      <b>{ship.name()}</b>
      <small>{ship_status(game, id)}</small>
    </button>
  </li>
}
