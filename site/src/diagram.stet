// A hull as a diagram of planks, crates and nails, with its bow to the right.
import ./chain { Nail }
import ./hull { Loss, Plank }
import ./lofting { crate_places, outline }
import ./ship { Ship }
import ./shipyard { Design, build }

// Whatever `threat` would take is marked.
pub view Diagram(ship: Ship, threat: Loss? = none) {
  <g class="diagram {ship.side.name}">
    for plank in build(ship.design).planks {
      if ship.hull.planks.any(it => it.id == plank.id) { continue }
      <polygon class="gap" points={outline(ship.design, plank)}/>
    }
    for plank in ship.hull.planks {
      is_doomed = threat is some(loss) and loss.fallen.has(plank)
      <LadenPlank design={ship.design} plank={plank} is_doomed={is_doomed}/>
    }
    <path class="keel" d="M-97 -6H98L110 0L98 6H-97Z"/>
    for nail in ship.hull.nails key "{nail.at.x},{nail.at.y}" {
      <NailHead nail={nail} is_doomed={threat?.nail == nail}/>
    }
  </g>
}

pub view LadenPlank(design: Design, plank: Plank, is_doomed: Bool = false) {
  <g class="plank" class.outer={plank.strake.is_outer} class.doomed={is_doomed}>
    <polygon points={outline(design, plank)}/>
    for i, place in crate_places(design, plank) key i {
      <path
        class="crate"
        transform="translate({place.0} {place.1})"
        d="M-8 -8H8V8H-8ZM-8 -8L8 8M8 -8L-8 8"
      />
    }
  </g>
}

view NailHead(nail: Nail, is_doomed: Bool) {
  <g class="nail" class.doomed={is_doomed} transform="translate({nail.at.x} {nail.at.y})">
    if is_doomed { <circle class="halo" r="13"/> }
    <circle class="head" r={if is_doomed { 7.5 } else { 5.5 }}/>
  </g>
}
