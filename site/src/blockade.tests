import ./helpers/positions { arranged, with_ship }
import ./sea { Lane, Ray }
import ./ship { launch }

fn lying(spot: Spot, heading: Heading) -> Ship {
  launch(:saffron, :sambuk).sailed_to(:spot(spot), heading)
}

fn at_risk(round: Int, spot: Spot, heading: Heading) -> List<Spot> {
  spots_at_risk(with_ship(arranged([], round: round), 0, lying(spot, heading)), 0)
}

fn named(round: Int, ray: Ray, lane: Lane, heading: Heading) -> Text {
  at_risk(round, Spot { ray, lane }, heading).map(it => "{it.ray} {it.lane.name}").join(", ")
}

test named {
  5, 12, :inner, :ahead    => "15 inner, 15 middle, 16 inner"
  5, 12, :inner, :half_out => "15 inner"
  5, 12, :inner, :hard_out => ""
  5, 13, :inner, :ahead    => ""
  5, 15, :inner, :ahead    => ""
  6, 15, :inner, :ahead    => ""
  4, 7, :inner, :ahead     => "11 inner"
  1, 2, :outer, :hard_out  => "2 outer, 3 outer"
}

expect spots_in_time(lying(Spot { ray: 13, lane: :inner }, :ahead), 6).size == 5

test "a ship that has yet to sail, or has landed, has no spots at risk" {
  game = arranged([:at_sea(Spot { ray: 12, lane: :inner }), :landed], waiting: [0], round: 5)
  expect spots_at_risk(game, each(0, 1)).is_empty()
}

// This works back from the last round, by where a ship can sail, and counts no orders.
test "in every round, spot and heading, the spots at risk agree with a search of every course" {
  spots = List.filled_by(54, i => Spot { ray: Ray(1 + i / 3), lane: Lane.all[i % 3] })
  var timely_next = List<Spot>()
  for round in reverse 1..=7 {
    var timely = List<Spot>()
    for spot in spots {
      for heading in Heading.all {
        boat = lying(spot, heading)
        serving = spots.filter(it => timely_next.has(it) and boat.can_reach(:spot(it)))
        is_in_time = (round < 7 and boat.can_reach(:harbor)) or not serving.is_empty()
        if is_in_time { timely.push(spot) }
        expect is_too_slow(round, spot, heading) == not is_in_time
        expect at_risk(round, spot, heading)
          == if boat.can_reach(:harbor) or serving.size > 3 { List<Spot>() } else { serving }
      }
    }

    timely_next = timely
  }
}
