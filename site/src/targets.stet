// What can be clicked on the chart: the ships that may sail, the spots that one can reach, and the
// numbers of the heaps at those spots.
import ./draft
import ./game { ShipId }
import ./heaps { HeapCount }
import ./plotting { Position, plot_ship }
import ./race
import ./sea { Goal }
import ./words { goal_label }

pub view Targets() {
  selected = draft.ship_id else return

  for id in race.game.ready_ships() {
    if id != selected {
      ship = race.game.ships[id]
      <Target
        at={plot_ship(ship)}
        label="Take the helm of {ship.name()}"
        on.pick={draft.pick_ship(id)}
      />
    }
  }

  for goal in draft.goals key goal_label(race.game, goal) {
    <GoalTarget id={selected} goal={goal}/>
  }
}

// These are apart from the other targets, since nothing on the chart may be drawn over a number.
pub view HeapTargets() {
  for spot in draft.preview.heap_spots() key (spot.ray, spot.lane) {
    <HeapCount
      spot={spot}
      crates={draft.preview.heap(spot)}
      will_drift={not race.game.is_over()}
      has_ring={draft.goals.has(:spot(spot))}
      on.pick={draft.pick_goal(:spot(spot))}
    />
  }
}

view GoalTarget(id: ShipId, goal: Goal) {
  ship = race.game.ships[id]
  is_covered =
    draft.goal == goal or (goal is :spot(spot) and draft.preview.ships[id].spot() == spot)

  <Target
    at={plot_ship(ship.sailed_to(goal, :ahead))}
    label={goal_label(race.game, goal)}
    on.pick={draft.pick_goal(goal)}
  >
    if not is_covered { <Buoy goal={goal}/> }
  </Target>
}

view Buoy(goal: Goal) {
  match goal {
    :harbor => {
      <circle class="buoy home" r="70"/>
      <path
        class="sign"
        d="M0 -20V38M-18 -6H18M-34 10Q-28 38 0 38Q28 38 34 10M0 -20a10 10 0 1 1 0.1 0"
      />
    }
    :spot(spot) if race.game.shield(spot) is not none => {
      <circle class="buoy sheltered" r="60"/>
      <path class="sign" d="M0 -34L28 -22V2Q28 26 0 36Q-28 26 -28 2V-22Z"/>
    }
    else => {
      <circle class="buoy" r="52"/>
      <circle class="pip" r="11"/>
    }
  }
}

view Target(at: Position, label: Str, children: view() = view() {}, on.pick) {
  <g
    class="target"
    role="button"
    tabindex="0"
    aria-label={label}
    transform="translate({at.x()} {at.y()})"
    on.click={on.pick()}
    on.keydown.enter={on.pick()}
    on.keydown.space.prevent={on.pick()}
  >
    <circle class="hit-area" r="100"/>
    children()
  </g>
}
