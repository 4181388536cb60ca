// The helm, where a person turns a ship, sees which nail that offers, and gives the order.
import ./blockade { spots_at_risk }
import ./diagram { Diagram }
import ./draft
import ./game { ShipId, is_too_slow }
import ./hull { Loss }
import ./plotting { plot_ship }
import ./race
import ./sea { Heading, best_reach }
import ./ship { Ship }
import ./words { blockade_warning, haul_offer, outlook, toll }

pub view Helm(id: ShipId) {
  ship = draft.preview.ships[id]

  <section class="helm" aria-label="Helm">
    <CloseUp ship={ship} threat={draft.preview.forecast(id)}/>
    <div class="orders">
      <h2>
        {ship.name()} " " <small>"{ship.design.name}, {words.crates(ship.hull.crates())}"</small>
      </h2>
      if race.book.moves.is_empty() and draft.goal is none {
        <p class="premise">
          "Get more crates round the mountain than your rival. "
          "Each round, it pulls a nail from the first ship on every ray."
        </p>
      }
      <p class="haul" aria-live="polite">
        if draft.goal is some(goal) and haul_offer(race.game, id, goal) is some(offer) { {offer} }
      </p>
      <p class="outlook" aria-live="polite">
        if draft.ship_id == id and draft.goal is none {
          "Choose a ring on the chart to sail her to, and then turn her."
          if ship.spot() is not none { " To hold her spot, choose the ship herself." }
        } else {
          {outlook(draft.preview, id)}
        }
      </p>
      if ship.has_sailed
          and ship.spot() is some(spot)
          and is_too_slow(draft.preview.round, spot, ship.heading) {
        <p class="late">"She can't get home before the harbor closes."</p>
      }
      if blockade_warning(spots_at_risk(draft.preview, id)) is some(warning) {
        <p class="blockade">{warning}</p>
      }
    </div>
    <SpareSwitch/>
    <div class="headings" role="group" aria-label="Heading">
      for heading in Heading.all { <HeadingButton ship={Ship { ..ship, heading }}/> }
    </div>
    <button class="primary give" disabled={draft.goal is none} on.click={draft.give()}>
      "Give the order"
    </button>
  </section>
}

view SpareSwitch() {
  <div class="spare-switch">
    <label>
      <input
        type="checkbox"
        role="switch"
        aria-describedby="spare-hint"
        disabled={not draft.may_drive_spare}
        checked={draft.drives_spare}
        on.change={draft.switch_spare(checked)}
      />
      "Drive the spare nail"
    </label>
    <small id="spare-hint">
      if draft.spare_nail_refusal is some(:plank_fell) {
        "The last nail drawn took a plank with it, so it can't go back."
      }
    </small>
  </div>
}

// The ship as the mountain sees it. The mountain is far above, where the arrows would meet.
view CloseUp(ship: Ship, threat: Loss?) {
  (tail, tip, mountain) = (115.0, -112.0, -plot_ship(ship).radius)

  <svg
    class="close-up"
    class.exposed={threat is not none}
    viewBox="-125 -145 250 265"
    role="img"
    aria-label="{ship.name()}, with her {ship.heading.exposes} to the mountain"
  >
    <defs>
      <marker id="arrowhead" orient="auto" markerUnits="userSpaceOnUse">
        <path d="M-8 -6L5 0L-8 6Z"/>
      </marker>
    </defs>
    for x in [-112, -40, 40, 112] {
      aim = (F64(x) * (tip - mountain) / (tail - mountain)).round_to(1)
      <line class="field" x1={x} y1={tail} x2={aim} y2={tip} marker-end="url(#arrowhead)"/>
    }
    <text y="-125">"To the mountain"</text>
    <g class="turntable" style.transform="rotate({ship.heading.degrees()}deg)">
      <Diagram ship={ship} threat={threat} key={ship.name()}/>
    </g>
  </svg>
}

// `ship` lies the way that this button would turn it.
view HeadingButton(ship: Ship) {
  spot = if draft.goal is some(:spot(picked)) { some(picked) } else { none }
  threat = if spot is some(at) and draft.preview.shield(at) is none {
    some(ship.loss_in(at.lane))
  } else {
    none
  }

  <button
    class="plain"
    class.costly={threat is some(loss) and loss.crates() > 0}
    data-heading={ship.heading.name}
    aria-pressed={spot is not none and draft.heading == ship.heading}
    disabled={spot is none}
    on.click={draft.pick_heading(ship.heading)}
  >
    <svg viewBox="-112 -112 224 224" aria-hidden="true">
      <g transform="rotate({ship.heading.degrees()})"><Diagram ship={ship} threat={threat}/></g>
    </svg>
    <b>{ship.heading.label}</b>
    if spot is some(at) {
      <small class="toll">
        if threat is some(loss) { "Lose {toll(loss)}" } else { "Safe" }
      </small>
      if is_too_slow(draft.preview.round, at, ship.heading) {
        <small class="speed late">"Too slow"</small>
      } else {
        <small class="speed">"Speed {best_reach(at.lane, ship.heading)}"</small>
      }
    }
  </button>
}
