// The computer's captain, who weighs each order by the damage that it leaves each fleet facing.
part opponent/choices, opponent/gains

import json { Json }
import random
import ./damage { Lookout, crate_worth, damage, expected_damage }
import ./game { Game, Order, ShipId, is_too_slow, seems_too_slow }
import ./hull { Hull }
import ./sea { Goal, Heading, all_goals, best_reach, finish, mountain_from }
import ./ship { Side }
import ./stowage { stowed }
import ./thrift {
  is_needlessly_slow, is_past_saving, is_thrifty, some_heading_is_thrifty, wastes_crates,
}

// A deckhand sees only the next pull on one ship, and whether she'd miss the tide. A navigator
// looks all the way home, and minds whom it shelters. An admiral also plays out the rest of the
// round.
pub type Rank = deckhand | navigator | admiral
pub Rank is Json

// Chooses for the side whose turn it is. The seed only decides between orders that are equally
// good.
pub fn choose_order(game: Game, rank: Rank, seed: Int) -> Order? {
  claim if result is some(order) {
    game.allows(order.ship, order.goal) and not order.drives_spare
  }

  claim (result is none) == (game.turn() is none)

  // A deckhand only makes a laden ship too slow if every order that she's allowed would. The
  // crates that she'd haul count as hers.
  claim if rank == :deckhand
      and result is some(order)
      and game.ships[order.ship].hull.crates() + game.haul(order.ship, order.goal) > 0
      and order.goal is :spot(to)
      and is_too_slow(game.round, to, order.heading) {
    is_past_saving(game, order.ship)
  }

  // An admiral wastes no crates, however the seed breaks a tie.
  claim if rank == :admiral and result is some(order) { is_thrifty(game, order) }

  round = survey(game, rank, seed)
  allowed = round.open.filter(choice => game.allows(choice.order.ship, choice.order.goal))
  orders = best_first(rank, round, allowed)
  best = orders.first_where(order => not rules_out(rank, game, order))
  proof if best is none and game.ready_ships().first() is some(id) {
    some_order_is_left(rank, game, id, allowed)
  }

  best
}

// The orders that a rank won't give, however well they score.
fn rules_out(rank: Rank, game: Game, order: Order) -> Bool {
  require game.allows(order.ship, order.goal)

  match rank {
    :deckhand => is_needlessly_slow(game, order)
    :navigator => false
    :admiral => wastes_crates(game, order)
  }
}

// What a rank thinks that a choice is worth.
fn score(rank: Rank, round: Survey, choice: Choice) -> Int {
  match rank {
    :deckhand => own_gain(round.made, choice)
    :navigator => gain(round.made, choice)
    :admiral => gain_by_end_of_round(round.made, round.open, choice)
  }
}

// The choices' orders, from the highest score down. Those that tie stay as they were listed.
fn best_first(rank: Rank, round: Survey, choices: [Choice]) -> List<Order> {
  claim every choice in choices { result.has(choice.order) }
  claim every order in result {
    any choice in choices { choice.order == order }
  }

  var scored = List<(Order, Int)>()
  for choice in choices { scored.push((choice.order, score(rank, round, choice))) }

  scored.sort_by(it => -it.1)
  scored.map(it => it.0)
}

// No rank rules out every order for a ship that may sail. This is put the other way round, since a
// proof can only rely on the answers of calls that are known to have returned.
proof fn some_order_is_left(rank: Rank, game: Game, ship: ShipId, choices: [Choice]) {
  require covers(choices, game, ship)
  require every it in choices {
    game.allows(it.order.ship, it.order.goal) and rules_out(rank, game, it.order)
  }

  claim not game.may_sail(ship)

  prove every goal: Goal {
    every heading: Heading {
      if game.allows(ship, goal) { rules_out(rank, game, Order { ship, goal, heading }) }
    }
  } by {
    prove all_goals.has(goal)
    prove any it in choices { it.order == Order { ship, goal, heading } }
  }

  if game.may_sail(ship) {
    goal = if game.allows(ship, :harbor) { Goal.harbor } else { game.goals(ship)[0] }
    prove game.allows(ship, goal)
    prove rules_out(rank, game, Order { ship, goal, heading: :ahead })
    if rank == :admiral { some_heading_is_thrifty(game, ship, goal) }
  }
}
