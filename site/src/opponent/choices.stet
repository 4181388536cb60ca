// The orders that are open to the ships, and the damage that each would leave its ship facing.
part of opponent

// Any plan may find its spot taken, so each ray that's left to sail counts as a little damage.
const ray_worth = 25

// An order, with the damage that its ship faces if it's left exposed and if it's sheltered. It
// never drives a spare nail, since the computer has none, and Hint leaves a person's alone.
data Choice {
  order: Order,
  side: Side,
  exposed: Int,
  sheltered: Int,
  // What her haul is worth. It's kept apart from the damage, which is counted from each ship's own
  // best, so that a ship with a heap in reach sails before a rival can take it.
  prize: Int = 0,
  // Another ship that lies at the goal, and so has to sail first.
  occupant: ShipId? = none,
} where not order.drives_spare

// A ship gets one order, and a spot holds one ship.
fn Choice.excludes(self, other: Choice) -> Bool {
  @order.ship == other.order.ship or (@order.goal is :spot(_) and @order.goal == other.order.goal)
}

// The round so far: the choices that ships have made, and those that are still open to the rest of
// both fleets.
data Survey { made: List<Choice>, open: List<Choice> }

// The seed shuffles the open choices, since the first of those that tie is the one that's taken.
fn survey(game: Game, rank: Rank, seed: Int) -> Survey {
  claim every id: ShipId { covers(result.open, game, id) }

  var lookout = Lookout(), made = List<Choice>(), open = List<Choice>()
  for id, ship in game.ships {
    invariant every earlier in 0..id { covers(open, game, earlier) }
    invariant every it in made {
      game.ships[it.order.ship].has_sailed
        and it.order.goal is :spot(at)
        and game.ships[it.order.ship].spot() == at
    }

    if ship.awaits_order() {
      open.append(choices_for(game, id, rank, edit lookout))
    } else if ship.spot() is some(spot) {
      order = Order { ship: id, goal: :spot(spot), heading: ship.heading }
      made.push(weigh(game, order, rank, edit lookout))
    }
  }

  open.retain(choice => not made.any(it => it.excludes(choice)))
  var rng = random.new(seed)
  rng.shuffle(edit open)
  Survey { made, open }
}

// Whether the choices have every order that the race allows for a ship.
spec fn covers(choices: [Choice], game: Game, id: ShipId) -> Bool {
  every goal in all_goals {
    if game.allows(id, goal) { sends(choices, id, goal) }
  }
}

// Whether the choices send a ship to this goal at each heading.
spec fn sends(choices: [Choice], id: ShipId, goal: Goal) -> Bool {
  every heading: Heading {
    any it in choices {
      it.order.ship == id and it.order.goal == goal and it.order.heading == heading
    }
  }
}

// Every order for one ship, including those to spots that another may yet leave. Damage is counted
// from the least that the ship faces unsheltered, so that different ships' choices can be compared.
fn choices_for(game: Game, id: ShipId, rank: Rank, edit lookout: Lookout) -> List<Choice> {
  claim every goal in all_goals {
    if game.ships[id].can_reach(goal) { sends(result, id, goal) }
  }

  var choices = List<Choice>()
  goals = all_goals.filter(it => game.ships[id].can_reach(it))
  for done, goal in goals {
    invariant every i in 0..done { sends(choices, id, goals[i]) }

    occupant = other_ship_at(game, goal, id)
    for heading in Heading.all {
      choice = weigh(game, Order { ship: id, goal, heading }, rank, edit lookout)
      choices.push(Choice { ..choice, occupant })
    }
  }

  least = choices.map(choice => choice.exposed).min() else panic("a ship can always go somewhere")
  choices.map(it => Choice { ..it, exposed: it.exposed - least, sheltered: it.sheltered - least })
}

fn other_ship_at(game: Game, goal: Goal, id: ShipId) -> ShipId? {
  :spot(spot) = goal else return none
  found = try game.ships.find_where(ship => ship.spot() == spot)
  if found == id { none } else { ShipId(found) }
}

fn weigh(game: Game, order: Order, rank: Rank, edit lookout: Lookout) -> Choice {
  require not order.drives_spare

  // She's judged as the race would load her, with each hauled crate on its plank.
  spec crates = game.haul(order.ship, order.goal)
  spec ship = game.ships[order.ship].laden_with(crates)
  claim result.order == order and result.side == ship.side

  // At every rank, a haul is a prize just when the order keeps her in time.
  claim if order.goal is :spot(at) and not is_too_slow(game.round, at, order.heading) {
    result.prize == crate_worth * crates
  } else {
    result.prize == 0
  }

  // Exposure costs what the race itself would take from her there. Above a deckhand, it also costs
  // whatever more the hull that's left can expect to lose on the way home.
  claim if order.goal is :spot(at) {
    taken = ship.sailed_to(order.goal, order.heading).loss_in(at.lane)
    onward = at.ray + best_reach(at.lane, order.heading)
    later = expected_damage(taken.left, onward, game.round + 1)
      - expected_damage(ship.hull, onward, game.round + 1)
    result.exposed - result.sheltered == damage(taken) + if rank == :deckhand { 0 } else { later }
  } else {
    result.exposed == 0 and result.sheltered == 0
  }

  (before_haul, side) = (game.ships[order.ship].hull, game.ships[order.ship].side)
  :spot(spot) = order.goal else return Choice { order, side, exposed: 0, sheltered: 0 }
  hauled = game.haul(order.ship, order.goal)
  hull = stowed(before_haul, hauled)
  loss = hull.pulled_toward(mountain_from(spot.lane, order.heading))
  next = spot.ray + best_reach(spot.lane, order.heading)

  // Far from home, charging for the delay of the hauled crates too would outweigh them.
  delay = ray_worth * (finish - spot.ray + max(0, finish - next)) * (1 + before_haul.crates())
  var exposed = delay + damage(loss), sheltered = delay
  if rank != :deckhand {
    exposed += later_damage(loss.left, hauled, next, game.round + 1, edit lookout)
    sheltered += later_damage(hull, hauled, next, game.round + 1, edit lookout)
  }

  prize = if order.is_too_slow(game.round) { 0 } else { crate_worth * hauled }
  Choice { order, side, exposed, sheltered, prize }
}

// What a hull can expect to lose on the way home, if it gets this far in this round. A haul that
// the tide will take is no prize, but it leaves her no worse off either, so it isn't counted as
// lost.
fn later_damage(hull: Hull, hauled: Int, progress: Int, round: Int, edit lookout: Lookout) -> Int {
  never_hers = if seems_too_slow(round, progress) { crate_worth * hauled } else { 0 }
  lookout.damage_ahead(hull, progress, round) - never_hers
}
