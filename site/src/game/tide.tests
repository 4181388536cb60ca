import ../sea { best_reach }

test "the count of orders to the harbor agrees with a search of every course" {
  (start, heading) = (Spot { ray: each(1..=18), lane: each(Lane.all) }, each(Heading.all))
  boat = launch(:saffron, :dhow)
  var lies = Set.of([(Goal.spot(start), heading)]), orders = 0
  while not lies.has((Goal.harbor, Heading.ahead)) {
    var next = Set<(Goal, Heading)>()
    for (goal, way) in lies {
      moved = boat.sailed_to(goal, way)
      for reached in all_goals.filter(it => moved.can_reach(it)) {
        for turned in Heading.all { next.add((reached, turned)) }
      }
    }

    lies = next
    orders += 1
  }

  expect orders_to_harbor(start, heading) == orders
}

test "the opponent's guess only errs by hoping, for a ship that's turned out in the outer lane" {
  var errors = 0
  for round in 1..=last_round {
    for spot in all_spots {
      for heading in Heading.all {
        guess = seems_too_slow(round + 1, spot.ray + best_reach(spot.lane, heading))
        if guess == is_too_slow(round, spot, heading) { continue }
        expect not guess and spot.lane == :outer and heading is :half_out | :hard_out
        errors += 1
      }
    }
  }

  expect errors > 0
}
