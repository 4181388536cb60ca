// What a choice is worth: to its ship, to its side, and by the end of the round.
part of opponent

fn Choice.shelters(self, other: Choice) -> Bool {
  @order.goal is :spot(near)
    and other.order.goal is :spot(far)
    and near.ray == far.ray
    and near.lane.radius < far.lane.radius
}

fn is_blocked(made: [Choice], choice: Choice) -> Bool {
  choice.occupant is some(id) and not made.any(it => it.order.ship == id)
}

fn is_sheltered(made: [Choice], choice: Choice) -> Bool { made.any(it => it.shelters(choice)) }

// What a choice is worth to its own ship, after those that were made.
fn own_gain(made: [Choice], choice: Choice) -> Int {
  choice.prize - if is_sheltered(made, choice) { choice.sheltered } else { choice.exposed }
}

// What it's worth to its side, which gains by sheltering a friend and loses by sheltering a rival.
fn gain(made: [Choice], choice: Choice) -> Int {
  behind = made.first_where(other => choice.shelters(other) and not is_sheltered(made, other))
    else return own_gain(made, choice)
  spared = behind.exposed - behind.sheltered
  own_gain(made, choice) + if behind.side == choice.side { spared } else { -spared }
}

// What a choice is worth, if each side then takes its greatest gain until all have sailed.
fn gain_by_end_of_round(earlier: [Choice], choices: [Choice], first: Choice) -> Int {
  var made = earlier + [first], total = gain(earlier, first), side = first.side.other()
  var open = choices.filter(choice => not first.excludes(choice))
  while not open.is_empty() {
    if best_reply(made, open, side) is some((best, gained)) {
      total += if side == first.side { gained } else { -gained }
      open.retain(choice => not best.excludes(choice))
      made.push(best)
    }

    side = side.other()
  }

  total
}

// The first of a side's open choices that gains it the most, with that gain.
fn best_reply(made: [Choice], open: [Choice], side: Side) -> (Choice, Int)? {
  var best: Int? = none, most = Int.min_value()
  for i, choice in open {
    if choice.side != side or is_blocked(made, choice) { continue }
    gained = gain(made, choice)
    if gained > most {
      best = i
      most = gained
    }
  }

  (open[try best], most)
}
