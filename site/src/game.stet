// A position in the race, and the two moves that change it: a ship's order, and the mountain's
// pull. Each rule has a part of its own in game/, which ends with what's claimed of those moves.
part game/turns, game/sailing, game/shelter, game/salvage, game/spare_nail, game/score, game/tide

import json { Json }
import ./chain
import ./drift { carried_on, drifted, left_adrift }
import ./hull { Loss }
import ./sea { Goal, Heading, Lane, Spot, all_goals, all_spots, finish, orders_to_harbor }
import ./ship { Ship, Side, launch }
import ./shipyard { build }
import ./stowage { spare_planks, stowed }
import ./wear { is_remnant }

pub const ship_count = 6

pub type ShipId = Int where 0 <= it < ship_count

// A ship's number gives her side in every race, which the logbook and the page rely on.
pub fn side_of(id: ShipId) -> Side {
  if id < 3 { :saffron } else { :pearl }
}

// An order that was saved before there were spare nails doesn't mention them, so `drives_spare` has
// to default to false.
pub data Order { ship: ShipId, goal: Goal, heading: Heading, drives_spare: Bool = false }
pub Order is Json

pub type Game {
  pub readonly ships: List<Ship>,
  pub readonly round: Int = 1,
  // This side gives the next order, unless all of its ships have sailed.
  next: Side = :saffron,
  pub readonly has_salvage: Bool = false,
  // The spot of each crate that's in the water. Those at one spot make a heap.
  adrift: List<Spot> = [],
  // How many crates have been swept away, or have sunk in a race without salvage.
  pub readonly gone: Int = 0,
  // The sides that have a spare nail in hand.
  spare_nails: List<Side> = [:saffron],
}
  claim @ships.size == ship_count
  claim every id, ship in @ships { ship.side == side_of(id) }
  // Each fleet has one ship of each design, so every ship has a twin in the other.
  claim every id, ship in @ships { Int(ship.design) == id % 3 }
  claim 1 <= @round <= last_round + 1
  // Sailing: no two ships share a spot, so each ray has at most one first ship.
  claim every i, a in @ships {
    every j, b in @ships { i == j or a.spot() is none or a.spot() != b.spot() }
  }
  // A ship in port hasn't turned, so there are more spots within her reach than ships to take them.
  claim every ship in @ships {
    if ship.place == :in_port { ship.heading == :ahead }
  }
  // Hulls: of the planks that a ship was built with, she has just those chained to her keel.
  claim every ship in @ships { is_remnant(ship.hull, ship.design) }
  // She has sunk if she has no nails, and only then, so one that's afloat has a nail to lose.
  claim every ship in @ships { (ship.place is :sunk(_)) == ship.hull.nails.is_empty() }
  claim every ship in @ships {
    if ship.is_racing() { not ship.hull.nails.is_empty() }
  }
  // Salvage: each of the 30 crates is aboard or landed, adrift, or gone for good.
  claim @ships.sum(ship => ship.hull.crates()) + @adrift.size + @gone == 30 and @gone >= 0
  claim @has_salvage or @adrift.is_empty()
  // Each ship's account adds up to what she has aboard.
  claim every ship in @ships {
    build(ship.design).crates() + ship.hauled - ship.lost == ship.hull.crates()
  }
  // The spare nail: it can only go where she was built with one.
  claim every ship in @ships {
    if ship.last_drawn is some(nail) { build(ship.design).nails.has(nail) }
  }

// Saffron is always a person's fleet. Pearl is too if there's a friend, and else the computer's.
pub fn Game.new(has_salvage: Bool = false, has_friend: Bool = false) -> Game {
  claim result.has_salvage == has_salvage and result.adrift.is_empty() and result.gone == 0
  claim result.round == 1 and result.turn() == :saffron
  claim every side: Side { result.landed(side) == 0 }
  claim result.has_spare_nail(:saffron) and result.has_spare_nail(:pearl) == has_friend
  claim every ship in result.ships { ship.last_drawn is none }

  // Neither side starts ahead: each ship is whole and in port.
  claim every ship in result.ships {
    ship.hull == build(ship.design) and ship.place == :in_port and not ship.has_sailed
  }

  Game {
    ships: [
      launch(:saffron, :sambuk), launch(:saffron, :dhow), launch(:saffron, :baghlah),
      launch(:pearl, :sambuk), launch(:pearl, :dhow), launch(:pearl, :baghlah),
    ],
    has_salvage,
    spare_nails: if has_friend { [:saffron, :pearl] } else { [:saffron] },
  }
}

// Returns false, and changes nothing, if the order isn't allowed.
pub fn Game.give(edit self, order: Order) -> Bool {
  claim result
    == ((old self).allows(order.ship, order.goal)
      and (not order.drives_spare or (old self).may_drive_spare(order.ship, order.goal)))
  claim if not result { identical(self, old self) }
  claim if result { order_obeys_turns(old self, order, self) }
  claim if result { order_obeys_sailing(old self, order, self) }
  claim if result { order_obeys_salvage(old self, order, self) }
  claim if result { order_obeys_spare_nail(old self, order, self) }
  claim if result { order_obeys_score(old self, order, self) }

  if not @allows(order.ship, order.goal) { return false }
  if order.drives_spare and not @may_drive_spare(order.ship, order.goal) { return false }
  if order.drives_spare { @drive_spare_nail(order.ship) }
  @haul_aboard(order.ship, order.goal)

  // No ship has moved yet, so she's still afloat, and her goal is still free.
  prove @ships[order.ship].is_racing() and not @ships[order.ship].hull.nails.is_empty()
  prove every id, ship in @ships {
    if id != order.ship and order.goal is :spot(to) { ship.spot() != to }
  }

  @ships[order.ship] = @ships[order.ship].sailed_to(order.goal, order.heading)
  @next = @ships[order.ship].side.other()
  true
}

// The mountain pulls, and the next round begins. Returns false if it isn't time for that.
pub fn Game.pull(edit self) -> Bool {
  claim result
    == (not (old self).is_over() and every ship in old @ships { not ship.awaits_order() })
  claim if not result { identical(self, old self) }
  claim if result { pull_obeys_turns(old self, self) }
  claim if result { pull_obeys_sailing(old self, self) }
  claim if result { pull_obeys_shelter(old self, self) }
  claim if result { pull_obeys_salvage(old self, self) }
  claim if result { pull_obeys_spare_nail(old self, self) }
  claim if result { pull_obeys_score(old self, self) }

  if not @is_pull_due() { return false }
  crates = @in_water()
  pulled = List.filled_by(ship_count, id => @after_pull(id))
  prove every id, ship in @ships { pulled[id].hull == (@forecast(id)?.left else ship.hull) }
  prove every id, ship in @ships {
    if ship.place is :at_sea(spot) and is_first(@ships, spot) {
      pulled[id].hull == ship.loss_in(spot.lane).left
    }
  }

  proof spills_add_up(@ships, pulled, ship => spilled(@ships, ship))
  @ships = pulled
  @adrift = if @has_salvage { carried_on(crates) } else { [] }
  @gone += crates.size - @adrift.size
  @round += 1
  @next = if @round % 2 == 1 { :saffron } else { :pearl }
  true
}
