// One pull as it's seen on the chart: the nail flies to the mountain, and loose planks drift off.
import ./diagram { LadenPlank }
import ./logbook { Strike }
import ./plotting { Position, plot_ship }
import ./words { toll }

pub view Wreckage(strike: Strike) {
  (ship, loss) = (strike.ship, strike.loss)
  at = plot_ship(ship)
  turn = ship.heading.degrees()
  caption = Position { ..at, radius: at.radius - 150.0 }

  <g class="wreckage {ship.side.name}" aria-hidden="true">
    <g transform="rotate({at.angle}) translate(0 {at.radius})">
      <g transform="rotate({turn})">
        for plank in loss.fallen {
          <g
            class="flotsam"
            style.translate="{(plank.aft + plank.fore) / 2 - 60}px {plank.strake.side * 75}px"
            style.rotate="{plank.id * 47 % 90 - 45}deg"
          >
            <LadenPlank design={ship.design} plank={plank}/>
          </g>
        }
      </g>
      <g class="flying-nail" style.translate="0 {260.0 - at.radius}px">
        <path
          d="M0 0V-56M-14 0H14"
          transform="rotate({turn}) translate({loss.nail.at.x} {loss.nail.at.y}) rotate({-turn})"
        />
      </g>
    </g>
    if not loss.fallen.is_empty() {
      <text class.costly={loss.crates() > 0} x={caption.x()} y={caption.y()}>"−{toll(loss)}"</text>
    }
  </g>
}
