import random
import ./chain { Nail, Point, held_timbers, keel }
import ./helpers/positions {
  alone, arranged, at, filled, heaps, spot, with_heap, with_hull, with_salvage, with_ship, worn,
}
import ./hull { Hull }
import ./sea { Lane, all_spots }
import ./ship { Place }

// Only this module's tests can write a Game's fields, so helpers/positions.tests builds on this.
pub fn altered(
  game: Game,
  ships: List<Ship>? = none,
  round: Int? = none,
  has_salvage: Bool? = none,
  more_adrift: List<Spot> = [],
) -> Game {
  Game {
    ..game,
    ships: ships else game.ships,
    round: round else game.round,
    has_salvage: has_salvage else game.has_salvage,
    adrift: game.adrift + more_adrift,
  }
}

// Hoopoe is left with only her first few nails, and the planks that they hold.
fn with_nails(game: Game, count: Int) -> Game {
  whole = game.ships[0].hull
  nails = whole.nails[..count]
  with_hull(game, 0, Hull { planks: whole.planks.filter(it => held_timbers(nails)[it.id]), nails })
}

fn nail_counts(game: Game) -> List<Int> { game.ships.map(ship => Int(ship.hull.nails.size)) }

test "only the first ship on each ray loses a nail, whoever's it is" {
  var game = arranged([
    at(2, :outer), at(2, :inner), at(3, :outer), at(2, :middle), at(3, :middle), at(4, :outer),
  ])
  expect nail_counts(game) == [10, 11, 14, 10, 11, 14]
  expect game.pull()
  expect nail_counts(game) == [10, 10, 14, 10, 10, 13]
  expect not game.pull()
}

test "a ship gives no shelter until it has sailed" {
  game = arranged([at(2, :inner), at(2, :outer), at(3, :inner), at(3, :middle)], waiting: [0])
  expect game.shield(Spot { ray: 2, lane: :outer }) is none
  expect game.shield(Spot { ray: 3, lane: :outer }) == 2
}

test "the sides take turns, and the other side opens the next round" {
  var game = Game()
  expect not game.give(Order { ship: 3, goal: spot(1, :inner), heading: :ahead })
  for id in [0, 3, 1, 4, 2, 5] {
    expect not game.pull()
    expect game.give(Order { ship: id, goal: game.goals(id)[0], heading: :ahead })
    expect game.goals(0).is_empty()
  }

  expect game.turn() is none and game.pull()
  expect game.turn() == :pearl
}

test "a side goes on giving orders when the other has no ship to sail" {
  var game =
    arranged([at(5, :inner), at(6, :inner), :landed, :landed, :landed, :landed], waiting: [0, 1])
  expect game.give(Order { ship: 0, goal: spot(5, :inner), heading: :hard_in })
  expect game.turn() == :saffron
}

test "a ship may hold its spot or pass another, but not share a spot or cross two lanes" {
  game = arranged([at(5, :outer), at(6, :middle), at(7, :outer)], waiting: [0])
  expect game.goals(0) == [spot(5, :outer), spot(6, :outer), spot(7, :middle), spot(8, :middle)]
}

test "a turned ship can shift lanes with her bow, but not against it" {
  (heading, goals) = each(
    (Heading.half_in, [spot(6, :inner), spot(6, :middle)]),
    (Heading.half_out, [spot(6, :middle), spot(6, :outer)]),
  )
  var game = alone(0, at(5, :middle))
  expect game.give(Order { ship: 0, goal: spot(5, :middle), heading }) and game.pull()
  expect game.goals(0).filter(goal => goal is :spot(to) and to.ray == 6) == goals
}

test "the harbor can be reached by any lane that the ship could shift to" {
  game = arranged([at(15, :middle), at(15, :outer), at(14, :inner)], waiting: [0, 1, 2])
  expect [0, 1, 2].map(id => game.allows(id, :harbor)) == [true, false, false]
}

test "cargo that's still at sea when the harbor closes counts for nothing" {
  var game = arranged(
    [:landed, :landed, at(18, :inner), at(17, :inner), at(16, :inner), :landed],
    round: last_round,
  )
  expect game.winner() is none
  expect game.pull() and game.is_over()
  expect (game.landed(:saffron), game.landed(:pearl)) == (8, 7)
  expect game.winner() == :saffron
}

test "crates that have landed are no longer to come" {
  game = arranged([:landed, at(18, :inner)])
  expect (game.landed(:saffron), game.at_stake(:saffron), game.at_stake(:pearl)) == (3, 12, 15)
}

test "equal cargo is a draw" {
  game = arranged(List.filled(ship_count, Place.landed))
  expect game.is_over() and game.winner() is none
}

test "a ship that loses its last nail sinks, but still shelters the one behind it that round" {
  var game =
    with_nails(arranged([at(2, :inner), at(2, :outer), :landed, :landed, :landed, :landed]), 1)
  expect game.pull()
  expect game.ships[0].place is :sunk(_) and game.ships[0].hull.crates() == 0
  expect game.ships[1].hull.nails.size == 11
}

test "a first ship that has lost every crate stays afloat until her last nail goes" {
  // Her two nails hold just one spare plank to her keel.
  var game = with_nails(alone(0, at(2, :inner), has_sailed: true), 2)
  expect game.pull()
  expect game.ships[0].hull.crates() == 0 and game.ships[0].place == at(2, :inner)
  expect game.give(Order { ship: 0, goal: spot(3, :inner), heading: :ahead }) and game.pull()
  expect game.ships[0].place == :sunk(Spot { ray: 3, lane: :inner })
}

test "a turn slows the move after the pull, and only that one" {
  (heading, furthest) =
    each((Heading.hard_in, 7), (:half_in, 8), (:ahead, 9), (:half_out, 8), (:hard_out, 7))
  var game = alone(0, at(1, :inner))
  expect game.give(Order { ship: 0, goal: spot(5, :inner), heading }) and game.pull()
  expect game.allows(0, spot(furthest, :inner)) and not game.allows(0, spot(furthest + 1, :inner))
  expect game.give(Order { ship: 0, goal: spot(6, :inner), heading: :ahead }) and game.pull()
  expect game.goals(0).last() == spot(10, :inner)
}

test "whatever is ordered, there's always a next step until the race ends" (picks: List<u8>) {
  var game = Game(), steps = 0
  while not game.is_over() {
    pick = Int(picks.get(steps) else 0)
    steps += 1
    if game.pull() { continue }
    ready = game.ready_ships()
    ship = ready[pick % ready.size]
    goals = game.goals(ship)
    expect game.give(Order { ship, goal: goals[pick % goals.size], heading: Heading.all[pick % 5] })
  }

  expect steps <= last_round * (ship_count + 1)
}

test "the count of orders to the harbor agrees with a search of every course" {
  (start, heading) = (Spot { ray: each(1..=18), lane: each(Lane.all) }, each(Heading.all))
  boat = launch(:saffron, :dhow)
  var lies = Set.of([(Goal.spot(start), heading)]), orders = 0
  while not lies.has((Goal.harbor, Heading.ahead)) {
    var next = Set<(Goal, Heading)>()
    for (goal, way) in lies {
      moved = boat.sailed_to(goal, way)
      for reached in all_goals.filter(it => moved.can_reach(it)) {
        for turned in Heading.all { next.add((reached, turned)) }
      }
    }

    lies = next
    orders += 1
  }

  expect orders_to_harbor(start, heading) == orders
}

// Hoopoe is alone at sea, and the next pull takes two of her crates.
fn about_to_spill(place: Place) -> Game {
  with_hull(alone(0, place, has_sailed: true), 0, worn(:sambuk, [:ahead]))
}

test "crates drift in the pull that they fall in, unless there's no salvage" {
  (place, left, gone) = each(
    (at(4, :inner), "2 at 7 middle", 0),
    (at(15, :outer), "2 at 18 outer", 0),
    (at(16, :inner), "", 2),
  )
  var plain = about_to_spill(place), salvaged = with_salvage(plain)
  expect plain.pull() and heaps(plain) == "" and plain.gone == 2
  expect salvaged.pull() and heaps(salvaged) == left and salvaged.gone == gone
  expect salvaged.ships == plain.ships
}

test "crates that fall on a heap, and heaps that drift together, make one heap" {
  var game = with_heap(with_heap(about_to_spill(at(5, :middle)), 5, :middle, 1), 5, :outer, 4)
  expect game.pull() and heaps(game) == "7 at 8 outer"
}

test "a ship that sinks leaves her crates adrift" {
  last_nail = worn(:sambuk, [:hard_in, :half_out, :ahead])
  var game = with_salvage(with_hull(about_to_spill(at(5, :inner)), 0, last_nail))
  expect game.pull() and game.ships[0].place is :sunk(_)
  expect heaps(game) == "1 at 8 middle"
}

test "a heap blocks no spot, shelters nobody and isn't anyone's cargo" {
  game = with_heap(Game(), 2, :inner, 3)
  expect game.goals(0) == Game().goals(0) and game.shield(Spot { ray: 2, lane: :outer }) is none
  expect Side.all.map(side => game.at_stake(side) + game.landed(side)) == [15, 15]
}

test "a ship hauls where she stops or holds, and not where she passes" {
  (ray, aboard, left) = each(
    (5, 4, "2 at 6 middle, 7 at 8 middle"),
    (6, 5, "1 at 5 middle, 7 at 8 middle"),
    (7, 3, "1 at 5 middle, 2 at 6 middle, 7 at 8 middle"),
    (8, 8, "1 at 5 middle, 2 at 6 middle, 2 at 8 middle"),
  )
  var game = with_heap(
    with_heap(with_heap(alone(0, at(5, :middle)), 5, :middle, 1), 6, :middle, 2),
    8,
    :middle,
    7,
  )
  expect game.give(Order { ship: 0, goal: spot(ray, :middle), heading: :ahead })
  expect game.ships[0].hull.crates() == aboard and heaps(game) == left
}

test "a heap that drifts onto a ship isn't hauled until she's told to hold her spot" {
  var game = with_heap(alone(0, at(5, :middle)), 2, :inner, 2)
  hold = Order { ship: 0, goal: spot(5, :middle), heading: :ahead }
  expect game.give(hold) and game.pull()
  expect game.ships[0].hull.crates() == 3 and heaps(game) == "2 at 5 middle"
  expect game.give(hold) and game.ships[0].hull.crates() == 5 and heaps(game) == ""
}

test "a hauled crate falls with its plank in the same round, and can be hauled again" {
  var game =
    with_heap(with_hull(alone(1, at(5, :middle)), 1, worn(:dhow, [:half_out])), 7, :middle, 2)
  expect game.give(Order { ship: 1, goal: spot(7, :middle), heading: :half_out })
  expect filled(game.ships[1].hull, :dhow) == [4, 6]
  expect game.pull() and game.ships[1].hull.crates() == 6 and heaps(game) == "1 at 10 outer"

  game = with_ship(game, 3, Ship { ..game.ships[3], place: at(9, :outer) })
  expect game.give(Order { ship: 3, goal: spot(10, :outer), heading: :ahead })
  expect game.ships[3].hull.crates() == 4 and heaps(game) == ""
}

// A slow model of salvage, on a grid of rays and lanes that runs on past the harbor.
test "all through a race, the heaps and cargoes agree with a plain grid" (seed: u16) {
  var game = Game(has_salvage: true), rng = random.new(seed), grid = [[0; 3]; 22], swept = 0
  while not game.is_over() {
    before = copy game.ships
    if game.pull() {
      for id, ship in before {
        from = ship.spot() else continue
        grid[from.ray][Int(from.lane)] += ship.hull.crates() - game.ships[id].hull.crates()
      }

      var next = [[0; 3]; 22]
      for ray in 1..=18 {
        next[ray + 3] = [0, grid[ray][0], grid[ray][1] + grid[ray][2]]
      }

      swept += next[19..].sum(lanes => lanes.sum())
      grid = copy next
    } else {
      ready = game.ready_ships()
      ship = ready[rng.below(ready.size)]

      // She makes for a heap if there's one in reach, since chance would seldom take her there.
      var goals = game.goals(ship).reversed()
      rng.shuffle(edit goals[..min(5, goals.size)])
      goal = goals.first_where(it => it is :spot(to) and game.heap(to) > 0) else goals[0]
      expect game.give(Order { ship, goal, heading: Heading.all[1 + rng.below(3)] })
      var aboard = before[ship].hull.crates()
      for plank in before[ship].hull.planks {
        if goal is :spot(to) and plank.crates == 0 and grid[to.ray][Int(to.lane)] > 0 {
          grid[to.ray][Int(to.lane)] -= 1
          aboard += 1
        }
      }

      expect game.ships[ship].hull.crates() == aboard
    }

    expect all_spots.all(it => game.heap(it) == grid[it.ray][Int(it.lane)]) and game.gone == swept
  }
}

fn with_spare(ship: ShipId, goal: Goal) -> Order {
  Order { ship, goal, heading: :ahead, drives_spare: true }
}

// This ship is alone at sea, and has held her spot through a pull at each of these headings.
fn pulled_at(id: ShipId, headings: [Heading]) -> Game {
  var game = Game { ..alone(id, at(5, :middle)), spare_nails: [:saffron, :pearl] }
  for heading in headings {
    if not game.give(Order { ship: id, goal: spot(5, :middle), heading }) or not game.pull() {
      panic("she can't hold her spot")
    }
  }

  game
}

test "the spare nail is the last that was drawn, costs no speed, and can be drawn again" {
  var game = pulled_at(2, [:ahead, :hard_in]), plain = copy game
  expect game.give(with_spare(2, spot(6, :inner)))
  expect plain.give(Order { ship: 2, goal: spot(6, :inner), heading: :ahead })
  expect game.ships[2].hull.nails.size == 13
  expect game.ships[2].hull.nails.filter(it => not plain.ships[2].hull.nails.has(it))
    == [Nail { from: keel, to: 7, at: Point { x: 74, y: 6 } }]
  expect Side.all.map(side => game.has_spare_nail(side)) == [false, true]
  expect game.pull() and plain.pull() and game.goals(2) == plain.goals(2)

  var again = pulled_at(2, [:ahead]), once = copy again.ships[2]
  expect again.give(with_spare(2, spot(5, :middle))) and again.pull() and again.ships[2] == once
}

test "a spare nail is refused at the harbor, before a nail is drawn, and a second time" {
  var whole = pulled_at(2, []), second = pulled_at(2, [:ahead])
  expect not whole.give(with_spare(2, spot(6, :inner))) and whole == pulled_at(2, [])

  var home = with_ship(second, 2, Ship { ..second.ships[2], place: at(17, :inner) })
  expect home.allows(2, :harbor) and not home.give(with_spare(2, :harbor))

  expect second.give(with_spare(2, spot(6, :inner))) and second.pull()
  expect not second.give(with_spare(2, spot(7, :inner)))
}

test "a nail that took a plank with it can't go back, but a later one can" {
  var game = pulled_at(2, [:ahead, :ahead])
  expect game.ships[2].hull.planks.size == 9
  expect not game.give(with_spare(2, spot(6, :inner))) and game.has_spare_nail(:saffron)

  game = pulled_at(2, [:ahead, :ahead, :hard_out])
  expect game.give(with_spare(2, spot(6, :middle)))
  expect (game.ships[2].hull.planks.size, game.ships[2].hull.nails.size) == (9, 12)
}

// A slow model of the spare nail, which gives a ship the nails that she had before her last pull.
test "all through a race, a spare nail undoes a ship's last pull, if that took no plank" (
  seed: u16,
  has_friend: Bool,
) {
  var game = Game(has_salvage: true, has_friend: has_friend), rng = random.new(seed)
  var spares = [true, has_friend], earlier = List<Hull?>.filled(ship_count, none)
  while not game.is_over() {
    before = copy game.ships
    if game.pull() {
      for id, ship in before {
        if game.ships[id].hull != ship.hull { earlier[id] = ship.hull }
      }

      continue
    }

    ready = game.ready_ships()
    id = ready[rng.below(ready.size)]
    (goals, hull) = (game.goals(id).reversed(), before[id].hull)
    order = Order {
      ship: id,
      goal: goals[rng.below(min(5, goals.size))],
      heading: Heading.all[rng.below(5)],
    }

    if rng.below(2) == 0 {
      is_due =
        spares[id / 3] and order.goal != :harbor and earlier[id]?.planks.size == hull.planks.size
      expect game.give(Order { ..order, drives_spare: true }) == is_due
      if is_due {
        nails = earlier[id]?.nails else []
        expect game.ships[id].hull.nails.size == nails.size
        expect nails.all(it => game.ships[id].hull.nails.has(it))
        spares[id / 3] = false
        continue
      }
    }

    expect game.give(order) and game.ships[id].hull.nails == hull.nails
    expect Side.all.map(side => game.has_spare_nail(side)) == spares
  }
}
