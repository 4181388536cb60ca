import ./game { Order }
import ./helpers/positions { alone, arranged, at, spot, with_heap, with_hull, worn }
import ./sea { Heading, Lane, Spot }
import ./ship { Place, Ship, launch }

const wreck = Place.sunk(Spot { ray: 9, lane: :inner })

fn ended_with_wreck(id: ShipId) -> Game { alone(id, wreck, has_sailed: true) }

expect verdict(Logbook {}, arranged(List.filled(6, Place.landed))) == "A draw"
expect verdict(Logbook {}, ended_with_wreck(3)) == "You win"
expect verdict(Logbook { rival: :admiral }, ended_with_wreck(0)) == "The admiral wins"
expect verdict(Logbook { rival: none }, ended_with_wreck(0)) == "Pearl wins"
expect ship_status(ended_with_wreck(0), 0) == "Sunk"
expect log_line(:haul(4, launch(:saffron, :baghlah), 1)) == "Round 4: Roc hauled 1 crate aboard."
expect log_line(:sweep(5, 1)) == "Round 5: 1 crate was swept away."

test reckoning {
  Account { sailed_with: 15, hauled: 3, lost: 5, at_sea: 4 } => "Sailed with 15, hauled 3, lost 5 overboard, 4 missed the tide."
  Account { sailed_with: 15, hauled: 0, lost: 0, at_sea: 0 } => "Sailed with 15."
  Account { sailed_with: 15, hauled: 1, lost: 0, at_sea: 1 } => "Sailed with 15, hauled 1, 1 missed the tide."
}

test "a ship that's pulled to pieces is reported plank by plank, until she sinks" {
  var boat = launch(:pearl, :sambuk), lines = List<Text>()
  while not boat.hull.nails.is_empty() {
    loss = boat.loss_in(:inner)
    lines.push(report(Strike { round: 2, ship: boat, loss }))
    boat.hull = loss.left
  }

  expect lines[1] == "Round 2: Minnow lost a nail, and with it 1 plank and 2 crates."
  expect lines.last() == "Round 2: Minnow lost a nail, and with it 3 planks and 1 crate. She sank."
}

test "the log counts the crate that goes down with a ship" {
  boat = Ship { ..launch(:saffron, :sambuk), hull: worn(:sambuk, [:hard_in, :half_out, :ahead]) }
  expect report(Strike { round: 4, ship: boat, loss: boat.loss_in(:inner) })
    == "Round 4: Hoopoe lost a nail, and with it 3 planks and 1 crate. She sank."
}

// A ship meets at most six pulls before her last.
type EarlierPulls = List<Heading> where it.size <= 6

test "the helm foretells, and the log reports, every plank, crate and ship that a pull takes" (
  pulls: EarlierPulls,
  lane: Lane,
) {
  for id in 0..3 {
    start = alone(id, at(5, lane), has_sailed: true)
    whole = worn(start.ships[id].design, pulls)
    if whole.nails.is_empty() { continue }
    var race = with_hull(start, id, whole)
    loss = race.forecast(id) else panic("she's alone at sea")
    (foretold, logged) =
      (outlook(race, id), report(Strike { round: 1, ship: race.ships[id], loss }))
    expect race.pull()

    after = race.ships[id]
    (planks, cargo) =
      (whole.planks.size - after.hull.planks.size, whole.crates() - after.hull.crates())
    expect foretold.contains("sinks") == (after.place is :sunk(_))
    expect logged.contains("sank") == (after.place is :sunk(_))
    for said in [foretold, logged] {
      expect said.replace("spare ", "").contains(" {planks} plank") == (planks > 0)
      expect said.contains(" {cargo} crate") == (cargo > 0)
    }
  }
}

test "a ship that runs out of spare planks hauls part of a heap, and may still sail to another" {
  start = alone(0, at(9, :inner))
  battered = with_hull(start, 0, worn(:sambuk, [:half_in, :half_out, :half_in]))
  var race = with_heap(battered, 10, :middle, 3)
  order = Order { ship: 0, goal: spot(10, :middle), heading: :ahead }
  expect haul_offer(race, 0, order.goal) == "She hauls 2 of 3 crates aboard."
  expect race.give(order) and race.heap(Spot { ray: 10, lane: :middle }) == 1

  race = with_heap(with_hull(start, 0, race.ships[0].hull), 10, :middle, each(1, 3))
  expect haul_offer(race, 0, order.goal) == "She has no spare plank for the crates here."
  expect race.give(order) and race.ships[0].hull.crates() == 3
}

test "a ring's name has its shelter and then its heap, and one crate is singular" {
  race = with_heap(arranged([at(9, :inner), at(10, :inner)], waiting: [0]), 10, :middle, 1)
  expect goal_label(race, spot(10, :middle)) == "Ray 10, middle lane, behind Falcon, 1 crate adrift"
  expect haul_offer(race, 0, spot(10, :middle)) == "She hauls 1 crate aboard."
  expect haul_offer(race, 0, each(spot(11, :middle), Goal.harbor)) is none
}
