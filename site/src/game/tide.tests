import ../sea { Lane }

test "the count of orders to the harbor agrees with a search of every course" {
  (start, heading) = (Spot { ray: each(1..=18), lane: each(Lane.all) }, each(Heading.all))
  boat = launch(:saffron, :dhow)
  var lies = Set.of([(Goal.spot(start), heading)]), orders = 0
  while not lies.has((Goal.harbor, Heading.ahead)) {
    var next = Set<(Goal, Heading)>()
    for (goal, way) in lies {
      moved = boat.sailed_to(goal, way)
      for reached in all_goals.filter(it => moved.can_reach(it)) {
        for turned in Heading.all { next.add((reached, turned)) }
      }
    }

    lies = next
    orders += 1
  }

  expect orders_to_harbor(start, heading) == orders
}
