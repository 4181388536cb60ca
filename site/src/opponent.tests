import ./damage { aboard, plain_damage_ahead }
import ./game { last_round, ship_count }
import ./helpers/positions {
  alone, arranged, at, spot, with_empty_ship, with_heap, with_hull, with_ship, worn,
}
import ./sea { Lane, Ray }
import ./ship { Place }

// A side that has no captain sails each ship straight ahead, as far as it can.
fn race(saffron: Rank?, pearl: Rank?, seed: Int, has_salvage: Bool) -> Game {
  var game = Game(has_salvage: has_salvage)
  while not game.is_over() {
    if game.pull() { continue }
    captain = if game.turn() == :saffron { saffron } else { pearl }
    order = if captain is some(rank) { choose_order(game, rank, seed) } else { dash(game) }
    if not game.give(order else panic("no order was chosen")) { panic("the order was refused") }
  }

  game
}

fn dash(game: Game) -> Order? {
  ship = try game.ready_ships().first()
  Order { ship, goal: try game.goals(ship).last(), heading: :ahead }
}

fn wins_out_of_six(captain: Rank, other: Rank?, has_salvage: Bool) -> Int {
  [1, 2, 3].count(seed => race(captain, other, seed, has_salvage).winner() == :saffron)
    + [1, 2, 3].count(seed => race(other, captain, seed, has_salvage).winner() == :pearl)
}

test "over six races, each rank beats the one below it, and a headlong dash mostly loses" {
  set_time_limit(120s)
  has_salvage = each(false, true)
  expect wins_out_of_six(:deckhand, none, has_salvage) >= 4
  expect wins_out_of_six(:navigator, none, has_salvage) == 6
  expect wins_out_of_six(:navigator, :deckhand, has_salvage) >= 4
  expect wins_out_of_six(:admiral, :navigator, has_salvage) >= 4
}

// Each order of a race that a rank sails against itself: the ship, the ray, the lane and the turn.
fn course(rank: Rank) -> Text {
  var game = Game(), orders = List<Text>()
  while choose_order(game, rank, 1) is some(order) {
    goal = if order.goal is :spot(to) { "{to.ray}{to.lane.name.first_bytes(1)}" } else { "h" }
    orders.push("{game.ships[order.ship].name().first_bytes(1)}{goal}{order.heading.turns}")
    _ = game.give(order)
    _ = game.pull()
  }

  orders.join(" ")
}

// These were sailed before there was salvage, and there's a line for each rank.
const old_courses: [u8] = embed "golden/old_courses.txt"

test "without salvage, each rank gives the orders that it always has" {
  set_time_limit(120s)
  rank = each(Rank.all)
  expect course(rank) == old_courses.utf8_lossy().lines()[Int(rank)]
}

test "a ship that's alone turns so that no cargo detaches" {
  var game = alone(1, at(12, :inner), has_sailed: true)
  expect game.pull()
  expect game.ships[1].loss_in(:inner).crates() == 2
  expect game.give(choose_order(game, each(Rank.all), each(0..4)) else panic("no order"))
  expect game.forecast(1)?.crates() == 0
}

// Roc is alone at sea in the fourth round, and has lain ahead in the inner lane for three pulls.
fn roc_alone() -> Game {
  with_hull(alone(2, at(9, :middle), round: 4), 2, worn(:baghlah, [:ahead, :ahead, :ahead]))
}

fn cost_of_exposure(game: Game, order: Order, rank: Rank) -> Int {
  var lookout = Lookout()
  choice = weigh(game, order, rank, edit lookout)
  choice.exposed - choice.sheltered
}

test "an order is weighed by the nail that's nearest from its own lane" {
  orders = Lane.all.map(lane => Order { ship: 2, goal: spot(11, lane), heading: :ahead })
  expect orders.map(order => cost_of_exposure(roc_alone(), order, :deckhand)) == [1030, 1030, 30]
}

test "exposure costs what the race then takes, and above a deckhand, what that leaves at risk" {
  order = Order { ship: 2, goal: each(roc_alone().goals(2)), heading: each(Heading.all) }
  var after = roc_alone()
  expect after.give(order) and after.pull()
  (whole, left) = (roc_alone().ships[2].hull, after.ships[2].hull)
  some(:spot(next)) = after.goals(2).last() else panic("she's still far from the harbor")
  now = aboard(whole) - aboard(left)
  later = plain_damage_ahead(left, next.ray, 5) - plain_damage_ahead(whole, next.ray, 5)
  expect Rank.all.map(rank => cost_of_exposure(roc_alone(), order, rank))
    == [now, now + later, now + later]
}

test "a ship that can reach the harbor in the last round lands" {
  game = arranged([at(16, :inner), at(17, :inner), :landed], waiting: [0], round: last_round)
  expect choose_order(game, each(Rank.all), each(0..4))?.goal == :harbor
}

// It's round 6, and only Whale has yet to sail. She lies half out at ray 12, with 6 crates.
fn whale_last_to_sail(hoopoe: Goal) -> Game {
  places = [at(14, :inner), :landed, :landed, :landed, :landed, at(10, :inner)]
  battered = worn(:baghlah, [:ahead, :half_out, :half_out, :hard_in])
  var game = with_hull(arranged(places, waiting: [5], round: 5), 5, battered)
  _ = game.give(Order { ship: 5, goal: spot(12, :inner), heading: :half_out })
  _ = game.pull()
  with_ship(game, 0, game.ships[0].sailed_to(hoopoe, :ahead))
}

test "a deckhand gives up three crates to the mountain, rather than all six to the tide" {
  var game = whale_last_to_sail(:harbor)
  expect game.ships[5].hull.crates() == 6
  order = Order { ship: 5, goal: spot(15, :inner), heading: :ahead }
  expect choose_order(game, :deckhand, each(0..4)) == order
  expect game.give(order) and game.pull() and game.round == 7
  expect game.give(choose_order(game, :deckhand, 0) else panic("no order"))
  expect game.ships[5].place == :landed and game.ships[5].hull.crates() == 3
}

test "a deckhand still sails a ship that no order keeps in time" {
  var game = whale_last_to_sail(spot(15, :inner))
  expect game.give(choose_order(game, :deckhand, each(0..4)) else panic("no order"))
  expect game.pull() and game.ships[5].awaits_order() and not game.ships[5].can_reach(:harbor)
}

test "a deckhand turns to spare a plank, and misses the tide, only if the ship is empty" {
  laden = alone(0, at(11, :inner), round: 6)
  order = Order { ship: 0, goal: spot(15, :inner), heading: :ahead }
  expect choose_order(laden, :deckhand, 0) == order
  expect choose_order(with_empty_ship(laden, 0), :deckhand, 0)
    == Order { ..order, heading: :half_out }
}

// It's round 6, and only Minnow has yet to sail. Two other ships lie in the inner lane.
fn minnow_last_to_sail(rival: Ray, friend: Ray) -> Game {
  places = [at(rival, :inner), :landed, :landed, at(13, :middle), at(friend, :inner), :landed]
  arranged(places, waiting: [3], round: 6)
}

test "every rank goes for a heap from which she can get home, and not for one from which she can't" {
  (rank, seed) = (each(Rank.all), each(0..3))
  (rival, friend) = each((12, 18), (15, 14), (15, 17), (16, 17), (16, 15))
  start = minnow_last_to_sail(rival, friend)
  expect choose_order(with_heap(start, 15, :outer, 3), rank, seed)?.goal != spot(15, :outer)

  var game = with_heap(start, 16, :middle, 3)
  order = choose_order(game, rank, seed) else panic("no order")
  expect order.goal == spot(16, :middle) and game.give(order) and game.pull()
  while choose_order(game, rank, seed) is some(next) { expect game.give(next) }
  expect game.ships[3].place == :landed and game.ships[3].hull.crates() == 6
}

test "a haul adds to an order's worth if she's in time, however far from home, and never if she's late" {
  set_time_limit(120s)
  (rank, round, lane) = (each(Rank.all), each(3..=7), each(Lane.middle, Lane.outer))
  var lookout = Lookout()
  for ray in 4..=18 {
    game = arranged([at(ray, lane)], waiting: [0], round: round)
    for heading in Heading.all {
      order = Order { ship: 0, goal: spot(ray, lane), heading }
      plain = weigh(game, order, rank, edit lookout)
      hauling = weigh(with_heap(game, ray, lane, 3), order, rank, edit lookout)
      if_sheltered = hauling.prize - hauling.sheltered + plain.sheltered
      if_exposed = hauling.prize - hauling.exposed + plain.exposed
      for added in [if_sheltered, if_exposed] {
        expect (added > 0) == makes_tide(game, order) and added <= 3000

        // Only in the outer lane can the lookout think that a late ship has something to lose.
        expect added >= 0 or lane == :outer
      }
    }
  }
}

test "the ship that has a heap in reach sails first, before a rival can take it" {
  places = [at(3, :inner), at(6, :middle), at(12, :inner), at(7, :middle), :landed, :landed]
  game = with_heap(arranged(places, waiting: [0, 1, 2, 3], round: 3), 9, :middle, 3)
  order = choose_order(game, each(Rank.all), each(0..4)) else panic("no order")
  expect order.ship == 1 and order.goal == spot(9, :middle)
}

test "exposure costs the hauled crates that would fall, now and later" {
  plain = with_hull(alone(1, at(10, :inner), round: 4), 1, worn(:dhow, [:half_out]))
  game = with_heap(plain, 12, :middle, 2)
  order = Order { ship: 1, goal: spot(12, :middle), heading: :half_out }
  var after = copy game
  expect after.give(order)
  laden = copy after.ships[1].hull
  expect after.pull()
  later = plain_damage_ahead(after.ships[1].hull, 14, 5) - plain_damage_ahead(laden, 14, 5)
  expect cost_of_exposure(plain, order, :deckhand) == 30
  expect Rank.all.map(rank => cost_of_exposure(game, order, rank))
    == [1030, 1030 + later, 1030 + later]
}

test "a deckhand may make an empty ship too slow, but not one that would haul" {
  laden = alone(0, at(13, :middle), round: 6)
  game = with_heap(with_empty_ship(laden, 0), 15, :outer, 1)
  for heading in Heading.all {
    orders = [14, 15].map(ray => Order { ship: 0, goal: spot(ray, :outer), heading })
    expect orders.map(order => rules_out(:deckhand, game, order)) == [false, true]
  }
}

test "sheltering a friend is a gain, and sheltering a rival is a loss" {
  behind = Choice {
    order: Order { ship: 1, goal: spot(5, :outer), heading: :ahead },
    side: :saffron,
    exposed: 900,
    sheltered: 100,
  }

  front = Choice {
    order: Order { ship: 0, goal: spot(5, :inner), heading: :ahead },
    side: :saffron,
    exposed: 30,
    sheltered: 0,
  }

  expect gain([behind], front) == 770
  expect gain([Choice { ..behind, side: :pearl }], front) == -830
  expect gain([front], behind) == -100
}

test "an admiral doesn't count on a reply to a spot that another ship has yet to leave" {
  first = Choice {
    order: Order { ship: 0, goal: :harbor, heading: :ahead },
    side: :saffron,
    exposed: 0,
    sheltered: 0,
  }

  hold = Choice { ..first, order: Order { ship: 1, goal: spot(7, :inner), heading: :ahead } }
  barge = Choice { ..hold, order: Order { ..hold.order, ship: 3 }, side: :pearl, occupant: 1 }
  detour = Choice {
    ..first,
    order: Order { ..barge.order, goal: spot(6, :inner) },
    side: :pearl,
    exposed: 500,
  }

  expect gain_by_end_of_round([], [first, hold, barge, detour], first) == 500
}

test "an admiral knows that the harbor has room for every ship" {
  game = arranged(
    [at(16, :inner), :landed, :landed, at(17, :inner), :landed, :landed],
    waiting: [0, 3],
    round: last_round,
  )
  var lookout = Lookout()
  open = choices_for(game, 0, :admiral, edit lookout) + choices_for(game, 3, :admiral, edit lookout)
  landing = open.first_where(it => it.order.goal == :harbor) else panic("she can't land")
  expect gain_by_end_of_round([], open, landing) == 0
}

test "there's no order to choose once the race is over" {
  expect choose_order(arranged(List.filled(ship_count, Place.landed)), :admiral, 1) is none
}

// A turn that's this many orders into a race, or the last one. Each ship has pressed on, to one of
// her furthest goals, so the fleets are bunched together and most can still make the tide.
fn turn_in_race(seed: Int, orders: Int, has_salvage: Bool) -> Game {
  var rng = random.new(seed), game = Game(has_salvage: has_salvage)
  for _ in 0..orders {
    ready = game.ready_ships()
    ship = ready[rng.below(ready.size)]
    goals = game.goals(ship).reversed()
    goal = goals[rng.below(min(4, goals.size))]
    var next = game
    _ = next.give(Order { ship, goal, heading: Heading.all[1 + rng.below(3)] })
    _ = next.pull()
    if next.is_over() { break }
    game = next
  }

  game
}

// The race itself says here who's sheltered, and the opponent's own bookkeeping has no part in it.
fn facing(game: Game, id: ShipId, rank: Rank, edit lookout: Lookout) -> Int {
  ship = game.ships[id]
  if not ship.has_sailed { return 0 }
  order = Order { ship: id, goal: :spot(ship.spot() else return 0), heading: ship.heading }
  choice = weigh(game, order, rank, edit lookout)
  if game.forecast(id) is none { choice.sheltered } else { choice.exposed }
}

// Each order that the race allows, with what it gains for its side.
fn plain_gains(game: Game, rank: Rank, edit lookout: Lookout) -> List<(Order, Int)> {
  var gains = List<(Order, Int)>()
  for ship in game.ready_ships() {
    orders = all_goals
      .filter(goal => game.ships[ship].can_reach(goal))
      .flat_map(goal => Heading.all.map(heading => Order { ship, goal, heading }))
    var least = Int.max_value()
    for order in orders {
      least = min(least, weigh(game, order, rank, edit lookout).exposed)
    }

    for order in orders {
      var after = copy game, total = least
      if not after.give(order) { continue }
      own = weigh(game, order, rank, edit lookout)
      total -= if after.forecast(ship) is none { own.sheltered } else { own.exposed }
      if makes_tide(game, order) {
        total += 1000 * (crates_after(game, order) - game.ships[ship].hull.crates())
      }

      for id, other in game.ships {
        if rank == :deckhand or id == ship { continue }
        spared = facing(game, id, rank, edit lookout) - facing(after, id, rank, edit lookout)
        total += if other.side == game.ships[ship].side { spared } else { -spared }
      }

      gains.push((order, total))
    }
  }

  gains
}

// Whether the ship would have landed, or could still get home, once this order had been given.
fn makes_tide(take game: Game, order: Order) -> Bool {
  _ = game.give(order)
  ship = game.ships[order.ship]
  not is_too_slow(game.round, ship.spot() else return true, ship.heading)
}

fn crates_after(take game: Game, order: Order) -> Int {
  _ = game.give(order)
  game.ships[order.ship].hull.crates()
}

test "a deckhand does the best for one ship, and a navigator for its fleet against the other" {
  set_time_limit(120s)
  game = turn_in_race(each(0..6), each(0..40), each(false, true))
  rank = each(Rank.deckhand, Rank.navigator)
  var lookout = Lookout()
  var gains = plain_gains(game, rank, edit lookout)

  // A deckhand keeps each laden ship in time, if it can.
  for id in 0..ship_count {
    timely = gains.filter(it => it.0.ship == id and makes_tide(game, it.0))
    if rank == :deckhand and not timely.is_empty() {
      gains.retain(it => it.0.ship != id or timely.has(it) or crates_after(game, it.0) == 0)
    }
  }

  chosen = choose_order(game, rank, 0)
  expect gains.first_where(it => it.0 == chosen)?.1 == gains.map(it => it.1).max()
}

test "the round that an admiral plays out is one that the race would allow, and scores the same" {
  set_time_limit(120s)
  var game = turn_in_race(each(0..4), each(0..6) * ship_count, each(false, true))
  var lookout = Lookout(), open = List<Choice>(), total = 0
  for id, ship in game.ships {
    if ship.awaits_order() { open.append(choices_for(game, id, :admiral, edit lookout)) }
  }

  side = game.turn()
  var orders = List<Order>()
  while plain_gains(game, :admiral, edit lookout).max_by(it => it.1) is some((order, gained)) {
    total += if game.turn() == side { gained } else { -gained }
    orders.push(order)
    expect game.give(order)
  }

  first = open.first_where(it => it.order == orders[0]) else panic("that order wasn't weighed")
  expect gain_by_end_of_round([], open, first) == total
}
