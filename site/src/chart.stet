// The chart of the race, with the ships on it and the rays that reach them.
import ./diagram { Diagram }
import ./game { Game, ShipId }
import ./heaps { DriftArrow, Wake }
import ./hull { Loss }
import ./mountain { Mountain }
import ./plotting { plot_ship, plot_spot, rim_radius, wedge }
import ./scenery { Sea, Town }
import ./sea { Spot }
import ./ship { Ship }

// `game` may include an order that's only a draft, so it can't say whether the mountain is pulling,
// or whether the race is over. `children` are drawn over the sea, in the chart's own units.
pub view Chart(
  game: Game,
  selected: ShipId?,
  is_pulling: Bool,
  is_over: Bool,
  nails_drawn: Int,
  children: view(),
) {
  <svg class="chart" viewBox="-1270 -1270 2540 2540" role="group" aria-label="Chart of the race">
    <Sea/>
    for id, ship in game.ships key id {
      if ship.spot() is some(spot) and game.forecast(id) is not none {
        <Beam spot={spot} is_pulling={is_pulling}/>
      }
    }
    <Mountain nails={nails_drawn}/>
    <Town/>
    <DriftArrow/>
    for spot in game.heap_spots() key (spot.ray, spot.lane) {
      <Wake spot={spot} crates={game.heap(spot)} will_drift={not is_over}/>
    }
    for id, ship in game.ships key id {
      <Vessel ship={ship} threat={game.forecast(id)} is_selected={selected == id}/>
    }
    children()
  </svg>
}

// A ray as far as the first ship on it, and the calm water behind that ship.
view Beam(spot: Spot, is_pulling: Bool) {
  at = plot_spot(spot)

  <g class="beam" class.pulling={is_pulling} data-ray={spot.ray} transform="rotate({at.angle})">
    <path class="glare" d={wedge(0.5, 150.0, at.radius)}/>
    <line class="pull" y1={at.radius} y2="150"/>
    <path class="lee" d={wedge(0.8, at.radius, rim_radius)}/>
  </g>
}

view Vessel(ship: Ship, threat: Loss?, is_selected: Bool) {
  at = plot_ship(ship)
  turn = ship.heading.degrees()

  <g
    class="vessel {ship.side.name}"
    class.selected={is_selected}
    class.sunk={ship.place is :sunk(_)}
    data-ship={ship.name()}
    aria-hidden="true"
    style.transform="rotate({at.angle}deg) translateY({at.radius}px) rotate({turn}deg)"
  >
    <ellipse class="shadow" rx="112" ry="66"/>
    <Diagram ship={ship} threat={threat}/>
    <g class="pennant" style.transform="translate(78px, 66px) rotate({-at.angle - turn}deg)">
      <circle r="25"/>
      <text>{ship.name().first_bytes(1)}</text>
    </g>
  </g>
}
