import random
import ../helpers/positions {
  alone, at, filled, heaps, spot, with_heap, with_hull, with_salvage, with_ship, worn,
}
import ../ship { Place }

// Hoopoe is alone at sea, and the next pull takes two of her crates.
fn about_to_spill(place: Place) -> Game {
  with_hull(alone(0, place, has_sailed: true), 0, worn(:sambuk, [:ahead]))
}

test "crates drift in the pull that they fall in, unless there's no salvage" {
  (place, left, gone) = each(
    (at(4, :inner), "2 at 7 middle", 0),
    (at(15, :outer), "2 at 18 outer", 0),
    (at(16, :inner), "", 2),
  )
  var plain = about_to_spill(place), salvaged = with_salvage(plain)
  expect plain.pull() and heaps(plain) == "" and plain.gone == 2
  expect salvaged.pull() and heaps(salvaged) == left and salvaged.gone == gone
  expect salvaged.ships == plain.ships
}

test "crates that fall on a heap, and heaps that drift together, make one heap" {
  var game = with_heap(with_heap(about_to_spill(at(5, :middle)), 5, :middle, 1), 5, :outer, 4)
  expect game.pull() and heaps(game) == "7 at 8 outer"
}

test "a ship that sinks leaves her crates adrift" {
  last_nail = worn(:sambuk, [:hard_in, :half_out, :ahead])
  var game = with_salvage(with_hull(about_to_spill(at(5, :inner)), 0, last_nail))
  expect game.pull() and game.ships[0].place is :sunk(_)
  expect heaps(game) == "1 at 8 middle"
}

test "a heap blocks no spot, shelters nobody and isn't anyone's cargo" {
  game = with_heap(Game(), 2, :inner, 3)
  expect game.goals(0) == Game().goals(0) and game.shield(Spot { ray: 2, lane: :outer }) is none
  expect Side.all.map(side => game.at_stake(side) + game.landed(side)) == [15, 15]
}

test "a ship hauls where she stops or holds, and not where she passes" {
  (ray, aboard, left) = each(
    (5, 4, "2 at 6 middle, 7 at 8 middle"),
    (6, 5, "1 at 5 middle, 7 at 8 middle"),
    (7, 3, "1 at 5 middle, 2 at 6 middle, 7 at 8 middle"),
    (8, 8, "1 at 5 middle, 2 at 6 middle, 2 at 8 middle"),
  )
  var game = with_heap(
    with_heap(with_heap(alone(0, at(5, :middle)), 5, :middle, 1), 6, :middle, 2),
    8,
    :middle,
    7,
  )
  expect game.give(Order { ship: 0, goal: spot(ray, :middle), heading: :ahead })
  expect game.ships[0].hull.crates() == aboard and heaps(game) == left
}

test "a heap that drifts onto a ship isn't hauled until she's told to hold her spot" {
  var game = with_heap(alone(0, at(5, :middle)), 2, :inner, 2)
  hold = Order { ship: 0, goal: spot(5, :middle), heading: :ahead }
  expect game.give(hold) and game.pull()
  expect game.ships[0].hull.crates() == 3 and heaps(game) == "2 at 5 middle"
  expect game.give(hold) and game.ships[0].hull.crates() == 5 and heaps(game) == ""
}

test "a hauled crate falls with its plank in the same round, and can be hauled again" {
  var game =
    with_heap(with_hull(alone(1, at(5, :middle)), 1, worn(:dhow, [:half_out])), 7, :middle, 2)
  expect game.give(Order { ship: 1, goal: spot(7, :middle), heading: :half_out })
  expect filled(game.ships[1].hull, :dhow) == [4, 6]
  expect game.pull() and game.ships[1].hull.crates() == 6 and heaps(game) == "1 at 10 outer"

  game = with_ship(game, 3, Ship { ..game.ships[3], place: at(9, :outer) })
  expect game.give(Order { ship: 3, goal: spot(10, :outer), heading: :ahead })
  expect game.ships[3].hull.crates() == 4 and heaps(game) == ""
}

// A slow model of salvage, on a grid of rays and lanes that runs on past the harbor.
test "all through a race, the heaps and cargoes agree with a plain grid" (seed: u16) {
  var game = Game(has_salvage: true), rng = random.new(seed), grid = [[0; 3]; 22], swept = 0
  while not game.is_over() {
    before = copy game.ships
    if game.pull() {
      for id, ship in before {
        from = ship.spot() else continue
        grid[from.ray][Int(from.lane)] += ship.hull.crates() - game.ships[id].hull.crates()
      }

      var next = [[0; 3]; 22]
      for ray in 1..=18 {
        next[ray + 3] = [0, grid[ray][0], grid[ray][1] + grid[ray][2]]
      }

      swept += next[19..].sum(lanes => lanes.sum())
      grid = copy next
    } else {
      ready = game.ready_ships()
      ship = ready[rng.below(ready.size)]

      // She makes for a heap if there's one in reach, since chance would seldom take her there.
      var goals = game.goals(ship).reversed()
      rng.shuffle(edit goals[..min(5, goals.size)])
      goal = goals.first_where(it => it is :spot(to) and game.heap(to) > 0) else goals[0]
      expect game.give(Order { ship, goal, heading: Heading.all[1 + rng.below(3)] })
      var aboard = before[ship].hull.crates()
      for plank in before[ship].hull.planks {
        if goal is :spot(to) and plank.crates == 0 and grid[to.ray][Int(to.lane)] > 0 {
          grid[to.ray][Int(to.lane)] -= 1
          aboard += 1
        }
      }

      expect game.ships[ship].hull.crates() == aboard
    }

    expect all_spots.all(it => game.heap(it) == grid[it.ray][Int(it.lane)]) and game.gone == swept
  }
}
