import ../helpers/positions { arranged, at, spot }

test "the sides take turns, and the other side opens the next round" {
  var game = Game()
  expect not game.give(Order { ship: 3, goal: spot(1, :inner), heading: :ahead })
  for id in [0, 3, 1, 4, 2, 5] {
    expect not game.pull()
    expect game.give(Order { ship: id, goal: game.goals(id)[0], heading: :ahead })
    expect game.goals(0).is_empty()
  }

  expect game.turn() is none and game.pull()
  expect game.turn() == :pearl
}

test "a side goes on giving orders when the other has no ship to sail" {
  var game =
    arranged([at(5, :inner), at(6, :inner), :landed, :landed, :landed, :landed], waiting: [0, 1])
  expect game.give(Order { ship: 0, goal: spot(5, :inner), heading: :hard_in })
  expect game.turn() == :saffron
}

test "whatever is ordered, there's always a next step until the race ends" (picks: List<u8>) {
  var game = Game(), steps = 0
  while not game.is_over() {
    pick = Int(picks.get(steps) else 0)
    steps += 1
    if game.pull() { continue }
    ready = game.ready_ships()
    ship = ready[pick % ready.size]
    goals = game.goals(ship)
    expect game.give(Order { ship, goal: goals[pick % goals.size], heading: Heading.all[pick % 5] })
  }

  expect steps <= last_round * (ship_count + 1)
}
