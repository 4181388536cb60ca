// A position in the race, and the two moves that change it: a ship's order, and the mountain's
// pull. Each rule has a part of its own, in game/.
part game/turns, game/sailing, game/shelter, game/salvage, game/spare_nail, game/score, game/tide

import json { Json }
import ./chain
import ./drift { carried_on, drifted, left_adrift }
import ./hull { Loss }
import ./sea { Goal, Heading, Spot, all_goals, orders_to_harbor }
import ./ship { Ship, Side, launch }
import ./shipyard { build }
import ./stowage { spare_planks, stowed }
import ./wear { is_remnant }

pub const ship_count = 6

pub type ShipId = Int where 0 <= it < ship_count

// An order that was saved before there were spare nails doesn't mention them, so `drives_spare` has
// to default to false.
pub data Order { ship: ShipId, goal: Goal, heading: Heading, drives_spare: Bool = false }
pub Order is Json

pub type Game {
  pub readonly ships: List<Ship>,
  pub readonly round: Int = 1,
  // This side gives the next order, unless all of its ships have sailed.
  next: Side = :saffron,
  pub readonly has_salvage: Bool = false,
  // The spot of each crate that's in the water. Those at one spot make a heap.
  adrift: List<Spot> = [],
  // How many crates have been swept away, or have sunk in a race without salvage.
  pub readonly gone: Int = 0,
  // The sides that have a spare nail in hand.
  spare_nails: List<Side> = [:saffron],
}
  claim @ships.size == ship_count
  // The logbook and the page take it that a ship's number gives her side.
  claim every id, ship in @ships { (ship.side == :saffron) == (id < 3) }
  // Each fleet has one ship of each design, so every ship has a twin in the other.
  claim every id, ship in @ships { Int(ship.design) == id % 3 }
  claim 1 <= @round <= last_round + 1
  // No two ships share a spot, so each ray has at most one first ship.
  claim every i, a in @ships {
    every j, b in @ships { i == j or a.spot() is none or a.spot() != b.spot() }
  }
  // A ship that's afloat always has a nail to lose.
  claim every ship in @ships {
    if ship.is_racing() { not ship.hull.nails.is_empty() }
  }
  // Of the planks that a ship was built with, she has just those that are chained to her keel.
  claim every ship in @ships { is_remnant(ship.hull, ship.design) }
  // A spare nail can only go where she was built with one.
  claim every ship in @ships {
    if ship.last_drawn is some(nail) { build(ship.design).nails.has(nail) }
  }
  // A ship in port hasn't turned, so there are more spots within her reach than ships to take them.
  claim every ship in @ships {
    if ship.place == :in_port { ship.heading == :ahead }
  }
  // A ship has sunk if she has no nails, and only then.
  claim every ship in @ships { (ship.place is :sunk(_)) == ship.hull.nails.is_empty() }
  // Each of the 30 crates is in just one place: aboard or landed, adrift, or gone for good.
  claim @ships.sum(ship => ship.hull.crates()) + @adrift.size + @gone == 30 and @gone >= 0
  claim @has_salvage or @adrift.is_empty()
  // Each ship's account adds up to what she has aboard.
  claim every ship in @ships {
    build(ship.design).crates() + ship.hauled - ship.lost == ship.hull.crates()
  }

// Saffron is always a person's fleet. Pearl is too if there's a friend, and else the computer's.
pub fn Game.new(has_salvage: Bool = false, has_friend: Bool = false) -> Game {
  claim result.has_salvage == has_salvage and result.adrift.is_empty() and result.gone == 0
  claim result.round == 1 and result.turn() == :saffron
  claim every side: Side { result.landed(side) == 0 }
  claim result.has_spare_nail(:saffron) and result.has_spare_nail(:pearl) == has_friend
  claim every ship in result.ships { ship.last_drawn is none }

  // Neither side starts ahead: each ship is whole and in port.
  claim every ship in result.ships {
    ship.hull == build(ship.design) and ship.place == :in_port and not ship.has_sailed
  }

  Game {
    ships: [
      launch(:saffron, :sambuk), launch(:saffron, :dhow), launch(:saffron, :baghlah),
      launch(:pearl, :sambuk), launch(:pearl, :dhow), launch(:pearl, :baghlah),
    ],
    has_salvage,
    spare_nails: if has_friend { [:saffron, :pearl] } else { [:saffron] },
  }
}

// Returns false, and changes nothing, if the order isn't allowed.
pub fn Game.give(edit self, order: Order) -> Bool {
  claim result
    == ((old self).allows(order.ship, order.goal)
      and (not order.drives_spare or (old self).may_drive_spare(order.ship, order.goal)))
  claim if not result { identical(self, old self) }
  claim @round == old @round

  // No ship sails twice in a round, so shelter behind one that has sailed can't be taken away.
  claim if result {
    not (old @ships)[order.ship].has_sailed and @ships[order.ship].has_sailed
  }

  // She goes where she was sent, and lies as she was told to.
  spec sent = (old @ships)[order.ship]
  spec taken = (old self).haul(order.ship, order.goal)
  spec readied = if result and order.drives_spare { sent.mended() } else { sent }
  claim if result {
    match order.goal {
      :spot(spot) => @ships[order.ship] == Ship {
        ..readied.laden_from(taken),
        place: :at_sea(spot),
        heading: order.heading,
        has_sailed: true,
      }
      :harbor => @ships[order.ship].place == :landed
    }
  }

  // The other side is next, if it has a ship to sail.
  claim if result {
    every side: Side {
      if side != sent.side and has_ship_to_sail(@ships, side) { @turn() == side }
    }
  }

  // Only a landing before the harbor closes scores, and it scores the crates that are aboard.
  claim if result { @round <= last_round }
  claim every side: Side {
    has_scored = result and order.goal == :harbor and side == sent.side
    @landed(side) == (old self).landed(side) + if has_scored { sent.hull.crates() } else { 0 }
  }

  // Sailing changes her hull only by the spare nail and what she hauls, and changes no other ship.
  claim if result { @ships[order.ship].hull == stowed(readied.hull, taken) }
  claim every id, ship in old @ships { id == order.ship or @ships[id] == ship }

  // No ship gains a nail unless it's paid for with her own side's spare, which is then gone.
  claim if @ships[order.ship].hull.nails != sent.hull.nails {
    (old self).has_spare_nail(sent.side)
      and not @has_spare_nail(sent.side)
      and @ships[order.ship].hull.nails.size == sent.hull.nails.size + 1
  }

  claim every side: Side {
    is_used = result and order.drives_spare and side == sent.side
    @has_spare_nail(side) == ((old self).has_spare_nail(side) and not is_used)
  }

  // Only driving the spare nail changes which nail a ship could put back. A haul doesn't.
  claim every id, ship in old @ships {
    if result and order.drives_spare and id == order.ship {
      @ships[id].last_drawn is none
    } else {
      @ships[id].last_drawn == ship.last_drawn
        and @ships[id].can_be_mended() == ship.can_be_mended()
    }
  }

  // What she hauls comes from the heap where she stops, and from no other.
  claim @has_salvage == old @has_salvage and @gone == old @gone
  claim if result {
    @ships[order.ship].hull.crates() == sent.hull.crates() + taken
  }

  claim every spot: Spot {
    @heap(spot)
      == (old self).heap(spot) - if result and order.goal == :spot(spot) { taken } else { 0 }
  }

  if not @allows(order.ship, order.goal) { return false }
  if order.drives_spare and not @may_drive_spare(order.ship, order.goal) { return false }
  (side, crates) = (@ships[order.ship].side, @haul(order.ship, order.goal))
  ship = if order.drives_spare { @ships[order.ship].mended() } else { @ships[order.ship] }
  if order.drives_spare { @spare_nails.retain(it => it != side) }
  if order.goal is :spot(spot) { @adrift = left_adrift(@adrift, spot, crates) }
  @ships[order.ship] = ship.laden_from(crates).sailed_to(order.goal, order.heading)
  @next = side.other()
  true
}

// The mountain pulls, and the next round begins. Returns false if it isn't time for that.
pub fn Game.pull(edit self) -> Bool {
  claim result
    == (not (old self).is_over() and every ship in old @ships { not ship.awaits_order() })
  claim if result {
    @round == old @round + 1 and not @is_pull_due()
  } else {
    identical(self, old self)
  }

  // The first ship on each ray loses its nearest nail, once, and every other hull is untouched.
  claim every id, ship in old @ships {
    if result and ship.place is :at_sea(spot) and is_first(old @ships, spot) {
      @ships[id].hull == ship.loss_in(spot.lane).left
    } else {
      @ships[id].hull == ship.hull and @ships[id].place == ship.place
    }
  }

  // However the ships lie, no ray harms two of them.
  claim every i, a in old @ships {
    every j, b in old @ships {
      if i != j and a.spot()?.ray == b.spot()?.ray {
        @ships[i].hull == a.hull or @ships[j].hull == b.hull
      }
    }
  }

  // A pull moves no ship, except to sink one where she lies when her last nail has gone.
  claim every id, ship in old @ships {
    if ship.place is :at_sea(spot) and @ships[id].hull.nails.is_empty() {
      @ships[id].place == :sunk(spot)
    } else {
      @ships[id].place == ship.place
    }
  }

  // Each ship keeps her heading, so a turn still slows her when she gets her next order.
  claim every id, ship in old @ships {
    @ships[id].heading == ship.heading
      and @ships[id].side == ship.side
      and @ships[id].design == ship.design
  }

  // Every ship gets a new order, and the sides take turns to open a round.
  claim if result {
    every ship in @ships { not ship.has_sailed }
  }

  spec opener = if (old @round) % 2 == 1 { Side.pearl } else { Side.saffron }
  claim if result and not @is_over() and has_ship_to_sail(@ships, opener) { @turn() == opener }

  // Crates that have landed are safe.
  claim every side: Side { @landed(side) == (old self).landed(side) }

  // What was forecast is what happens.
  claim every id, ship in old @ships {
    if result {
      @ships[id].hull == ((old self).forecast(id)?.left else ship.hull)
    }
  }

  // A ship remembers the last nail that she lost, and no side gains or loses a spare.
  claim every id, ship in old @ships {
    @ships[id].last_drawn
      == if result and (old self).forecast(id) is some(loss) {
        some(loss.nail)
      } else {
        ship.last_drawn
      }
  }

  claim @spare_nails == old @spare_nails

  // With salvage, every crate in the water drifts, whether it has just fallen or not.
  claim @has_salvage == old @has_salvage
  claim if result and @has_salvage {
    every spot: Spot {
      @heap(spot) == (old self).in_water().count(it => drifted(it) == spot)
    }
  }

  // A crate that's gone never comes back.
  claim @gone >= old @gone

  // Nothing is hauled in a pull, not even a heap that drifts onto a ship.
  claim every id, ship in old @ships { @ships[id].hauled == ship.hauled }

  if not @is_pull_due() { return false }
  crates = @in_water()
  var pulled = List<Ship>()
  for id in 0..ship_count { pulled.push(@after_pull(id)) }
  prove every id, ship in @ships { pulled[id].hull == (@forecast(id)?.left else ship.hull) }
  prove every id, ship in @ships {
    if ship.place is :at_sea(spot) and is_first(@ships, spot) {
      pulled[id].hull == ship.loss_in(spot.lane).left
    }
  }

  proof spills_add_up(@ships, pulled, ship => spilled(@ships, ship))
  @ships = pulled
  @adrift = if @has_salvage { carried_on(crates) } else { [] }
  @gone += crates.size - @adrift.size
  @round += 1
  @next = if @round % 2 == 1 { :saffron } else { :pearl }
  true
}
