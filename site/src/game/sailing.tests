import ../helpers/positions { alone, arranged, at, spot }

test "a ship may hold its spot or pass another, but not share a spot or cross two lanes" {
  game = arranged([at(5, :outer), at(6, :middle), at(7, :outer)], waiting: [0])
  expect game.goals(0) == [spot(5, :outer), spot(6, :outer), spot(7, :middle), spot(8, :middle)]
}

test "a turned ship can shift lanes with her bow, but not against it" {
  (heading, goals) = each(
    (Heading.half_in, [spot(6, :inner), spot(6, :middle)]),
    (Heading.half_out, [spot(6, :middle), spot(6, :outer)]),
  )
  var game = alone(0, at(5, :middle))
  expect game.give(Order { ship: 0, goal: spot(5, :middle), heading }) and game.pull()
  expect game.goals(0).filter(goal => goal is :spot(to) and to.ray == 6) == goals
}

test "the harbor can be reached by any lane that the ship could shift to" {
  game = arranged([at(15, :middle), at(15, :outer), at(14, :inner)], waiting: [0, 1, 2])
  expect [0, 1, 2].map(id => game.allows(id, :harbor)) == [true, false, false]
}

test "a turn slows the move after the pull, and only that one" {
  (heading, furthest) =
    each((Heading.hard_in, 7), (:half_in, 8), (:ahead, 9), (:half_out, 8), (:hard_out, 7))
  var game = alone(0, at(1, :inner))
  expect game.give(Order { ship: 0, goal: spot(5, :inner), heading }) and game.pull()
  expect game.allows(0, spot(furthest, :inner)) and not game.allows(0, spot(furthest + 1, :inner))
  expect game.give(Order { ship: 0, goal: spot(6, :inner), heading: :ahead }) and game.pull()
  expect game.goals(0).last() == spot(10, :inner)
}
