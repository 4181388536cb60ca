// The computer's captain, who weighs each order by the damage that it leaves each fleet facing.
import json { Json }
import random
import ./damage { Lookout, crate_worth, damage, expected_damage }
import ./game { Game, Order, ShipId, is_too_slow, seems_too_slow }
import ./sea { Goal, Heading, all_goals, best_reach, finish, mountain_from }
import ./ship { Side }
import ./stowage { stowed }
import ./thrift {
  is_needlessly_slow, is_past_saving, is_thrifty, some_heading_is_thrifty, wastes_crates,
}

// A deckhand sees only the next pull on one ship, and whether she'd miss the tide. A navigator
// looks all the way home, and minds whom it shelters. An admiral also plays out the rest of the
// round.
pub type Rank = deckhand | navigator | admiral
pub Rank is Json

// Any plan may find its spot taken, so each ray that's left to sail counts as a little damage.
const ray_worth = 25

// An order, with the damage that its ship faces if it's left exposed and if it's sheltered. It
// never drives a spare nail, since the computer has none, and Hint leaves a person's alone.
data Choice {
  order: Order,
  side: Side,
  exposed: Int,
  sheltered: Int,
  // What her haul is worth. It's kept apart from the damage, which is counted from each ship's own
  // best, so that a ship with a heap in reach sails before a rival can take it.
  prize: Int = 0,
  // Another ship that lies at the goal, and so has to sail first.
  occupant: ShipId? = none,
} where not order.drives_spare

// Chooses for the side whose turn it is. The seed only decides between orders that are equally
// good.
pub fn choose_order(game: Game, rank: Rank, seed: Int) -> Order? {
  claim if result is some(order) {
    game.allows(order.ship, order.goal) and not order.drives_spare
  }

  claim (result is none) == (game.turn() is none)

  // A deckhand only makes a laden ship too slow if every order that she's allowed would. The
  // crates that she'd haul count as hers.
  claim if rank == :deckhand
      and result is some(order)
      and game.ships[order.ship].hull.crates() + game.haul(order.ship, order.goal) > 0
      and order.goal is :spot(to)
      and is_too_slow(game.round, to, order.heading) {
    is_past_saving(game, order.ship)
  }

  // An admiral wastes no crates, however the seed breaks a tie.
  claim if rank == :admiral and result is some(order) { is_thrifty(game, order) }

  round = survey(game, rank, seed)
  allowed = round.open.filter(choice => game.allows(choice.order.ship, choice.order.goal))
  orders = best_first(rank, round, allowed)
  best = orders.first_where(order => not rules_out(rank, game, order))
  proof if best is none and game.ready_ships().first() is some(id) {
    some_order_is_left(rank, game, id, allowed)
  }

  best
}

// The orders that a rank won't give, however well they score.
fn rules_out(rank: Rank, game: Game, order: Order) -> Bool {
  require game.allows(order.ship, order.goal)

  match rank {
    :deckhand => is_needlessly_slow(game, order)
    :navigator => false
    :admiral => wastes_crates(game, order)
  }
}

// What a rank thinks that a choice is worth.
fn score(rank: Rank, round: Survey, choice: Choice) -> Int {
  match rank {
    :deckhand => own_gain(round.made, choice)
    :navigator => gain(round.made, choice)
    :admiral => gain_by_end_of_round(round.made, round.open, choice)
  }
}

// The choices' orders, from the highest score down. Those that tie stay as they were listed.
fn best_first(rank: Rank, round: Survey, choices: [Choice]) -> List<Order> {
  claim every choice in choices { result.has(choice.order) }
  claim every order in result {
    any choice in choices { choice.order == order }
  }

  var scored = List<(Order, Int)>()
  for done, choice in choices {
    invariant scored.size == done and every i in 0..done { scored[i].0 == choices[i].order }

    scored.push((choice.order, score(rank, round, choice)))
  }

  scored.sort_by(it => -it.1)
  scored.map(it => it.0)
}

// No rank rules out every order for a ship that may sail.
proof fn some_order_is_left(rank: Rank, game: Game, ship: ShipId, choices: [Choice]) {
  require covers(choices, game, ship)
  require every it in choices {
    game.allows(it.order.ship, it.order.goal) and rules_out(rank, game, it.order)
  }

  claim not game.may_sail(ship)

  prove every goal: Goal {
    every heading: Heading {
      if game.allows(ship, goal) { rules_out(rank, game, Order { ship, goal, heading }) }
    }
  } by {
    prove all_goals.has(goal)
    prove any it in choices { it.order == Order { ship, goal, heading } }
  }

  if game.may_sail(ship) {
    goal = if game.allows(ship, :harbor) { Goal.harbor } else { game.goals(ship)[0] }
    prove game.allows(ship, goal)
    prove rules_out(rank, game, Order { ship, goal, heading: :ahead })
    if rank == :admiral { some_heading_is_thrifty(game, ship, goal) }
  }
}

// The round so far: the choices that ships have made, and those that are still open to the rest of
// both fleets.
data Survey { made: List<Choice>, open: List<Choice> }

// The seed shuffles the open choices, since the first of those that tie is the one that's taken.
fn survey(game: Game, rank: Rank, seed: Int) -> Survey {
  claim every id: ShipId { covers(result.open, game, id) }

  var lookout = Lookout(), made = List<Choice>(), open = List<Choice>()
  for id, ship in game.ships {
    invariant every earlier in 0..id { covers(open, game, earlier) }
    invariant every it in made {
      game.ships[it.order.ship].has_sailed
        and it.order.goal is :spot(at)
        and game.ships[it.order.ship].spot() == at
    }

    if ship.awaits_order() {
      open.append(choices_for(game, id, rank, edit lookout))
    } else if ship.spot() is some(spot) {
      order = Order { ship: id, goal: :spot(spot), heading: ship.heading }
      made.push(weigh(game, order, rank, edit lookout))
    }
  }

  open.retain(choice => not made.any(it => it.excludes(choice)))
  var rng = random.new(seed)
  rng.shuffle(edit open)
  Survey { made, open }
}

// Whether the choices have every order that the race allows for a ship.
spec fn covers(choices: [Choice], game: Game, id: ShipId) -> Bool {
  every goal in all_goals {
    if game.allows(id, goal) { sends(choices, id, goal) }
  }
}

// Whether the choices send a ship to this goal at each heading.
spec fn sends(choices: [Choice], id: ShipId, goal: Goal) -> Bool {
  every heading: Heading {
    any it in choices {
      it.order.ship == id and it.order.goal == goal and it.order.heading == heading
    }
  }
}

// Every order for one ship, including those to spots that another may yet leave. Damage is counted
// from the least that the ship faces unsheltered, so that different ships' choices can be compared.
fn choices_for(game: Game, id: ShipId, rank: Rank, edit lookout: Lookout) -> List<Choice> {
  claim every goal in all_goals {
    if game.ships[id].can_reach(goal) { sends(result, id, goal) }
  }

  var choices = List<Choice>()
  goals = all_goals.filter(it => game.ships[id].can_reach(it))
  for done, goal in goals {
    invariant every i in 0..done { sends(choices, id, goals[i]) }

    occupant = other_ship_at(game, goal, id)
    for heading in Heading.all {
      choice = weigh(game, Order { ship: id, goal, heading }, rank, edit lookout)
      choices.push(Choice { ..choice, occupant })
    }
  }

  least = choices.map(choice => choice.exposed).min() else panic("a ship can always go somewhere")
  choices.map(it => Choice { ..it, exposed: it.exposed - least, sheltered: it.sheltered - least })
}

fn other_ship_at(game: Game, goal: Goal, id: ShipId) -> ShipId? {
  :spot(spot) = goal else return none
  found = try game.ships.find_where(ship => ship.spot() == spot)
  if found == id { none } else { ShipId(found) }
}

fn weigh(game: Game, order: Order, rank: Rank, edit lookout: Lookout) -> Choice {
  require not order.drives_spare

  // She's judged as the race would load her, with each hauled crate on its plank.
  spec crates = game.haul(order.ship, order.goal)
  spec ship = game.ships[order.ship].laden_from(crates)
  claim result.order == order and result.side == ship.side

  // At every rank, a haul is a prize just when the order keeps her in time.
  claim if order.goal is :spot(at) and not is_too_slow(game.round, at, order.heading) {
    result.prize == crate_worth * crates
  } else {
    result.prize == 0
  }

  // Exposure costs what the race itself would take from her there. Above a deckhand, it also costs
  // whatever more the hull that's left can expect to lose on the way home.
  claim if order.goal is :spot(at) {
    taken = ship.sailed_to(order.goal, order.heading).loss_in(at.lane)
    onward = at.ray + best_reach(at.lane, order.heading)
    later = expected_damage(taken.left, onward, game.round + 1)
      - expected_damage(ship.hull, onward, game.round + 1)
    result.exposed - result.sheltered == damage(taken) + if rank == :deckhand { 0 } else { later }
  } else {
    result.exposed == 0 and result.sheltered == 0
  }

  (before_haul, side) = (game.ships[order.ship].hull, game.ships[order.ship].side)
  :spot(spot) = order.goal else return Choice { order, side, exposed: 0, sheltered: 0 }
  hauled = game.haul(order.ship, order.goal)
  hull = stowed(before_haul, hauled)
  loss = hull.pulled_toward(mountain_from(spot.lane, order.heading))
  next = spot.ray + best_reach(spot.lane, order.heading)

  // Far from home, charging for the delay of the hauled crates too would outweigh them.
  delay = ray_worth * (finish - spot.ray + max(0, finish - next)) * (1 + before_haul.crates())
  var exposed = delay + damage(loss), sheltered = delay
  if rank != :deckhand {
    // A haul that the tide will take is no prize, but it leaves her no worse off either.
    never_hers = if seems_too_slow(game.round + 1, next) { crate_worth * hauled } else { 0 }
    exposed += lookout.damage_ahead(loss.left, next, game.round + 1) - never_hers
    sheltered += lookout.damage_ahead(hull, next, game.round + 1) - never_hers
  }

  prize = if order.is_too_slow(game.round) { 0 } else { crate_worth * hauled }
  Choice { order, side, exposed, sheltered, prize }
}

fn Choice.shelters(self, other: Choice) -> Bool {
  @order.goal is :spot(near)
    and other.order.goal is :spot(far)
    and near.ray == far.ray
    and near.lane.radius < far.lane.radius
}

fn Choice.excludes(self, other: Choice) -> Bool {
  @order.ship == other.order.ship or (@order.goal is :spot(_) and @order.goal == other.order.goal)
}

fn is_blocked(made: [Choice], choice: Choice) -> Bool {
  choice.occupant is some(id) and not made.any(it => it.order.ship == id)
}

fn is_sheltered(made: [Choice], choice: Choice) -> Bool { made.any(it => it.shelters(choice)) }

// What a choice is worth to its own ship, after those that were made.
fn own_gain(made: [Choice], choice: Choice) -> Int {
  choice.prize - if is_sheltered(made, choice) { choice.sheltered } else { choice.exposed }
}

// What it's worth to its side, which gains by sheltering a friend and loses by sheltering a rival.
fn gain(made: [Choice], choice: Choice) -> Int {
  behind = made.first_where(other => choice.shelters(other) and not is_sheltered(made, other))
    else return own_gain(made, choice)
  spared = behind.exposed - behind.sheltered
  own_gain(made, choice) + if behind.side == choice.side { spared } else { -spared }
}

// What a choice is worth, if each side then takes its greatest gain until all have sailed.
fn gain_by_end_of_round(earlier: [Choice], choices: [Choice], first: Choice) -> Int {
  var made = earlier + [first], total = gain(earlier, first), side = first.side.other()
  var open = choices.filter(choice => not first.excludes(choice))
  while not open.is_empty() {
    allowed = open.filter(it => it.side == side and not is_blocked(made, it))
    if allowed.max_by(it => gain(made, it)) is some(best) {
      total += if side == first.side { gain(made, best) } else { -gain(made, best) }
      open.retain(choice => not best.excludes(choice))
      made.push(best)
    }

    side = side.other()
  }

  total
}
