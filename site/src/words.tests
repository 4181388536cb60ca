import ./damage { worn }
import ./game { arranged, at, with_hull }
import ./sea { Heading, Lane, Spot }
import ./ship { Place, Ship, launch }

const wreck = Place.sunk(Spot { ray: 9, lane: :inner })

fn ended_with_wreck(id: ShipId?) -> Game {
  arranged(List.filled_by(6, i => if id == ShipId(i) { wreck } else { Place.landed }))
}

expect verdict(Logbook {}, ended_with_wreck(none)) == "A draw"
expect verdict(Logbook {}, ended_with_wreck(3)) == "You win"
expect verdict(Logbook { rival: :admiral }, ended_with_wreck(0)) == "The admiral wins"
expect verdict(Logbook { rival: none }, ended_with_wreck(0)) == "Pearl wins"
expect ship_status(ended_with_wreck(0), 0) == "Sunk"

test "a ship that's pulled to pieces is reported plank by plank, until she sinks" {
  var boat = launch(:pearl, :sambuk), lines = List<Text>()
  while not boat.hull.nails.is_empty() {
    loss = boat.loss_in(:inner)
    lines.push(report(Strike { round: 2, ship: boat, loss }))
    boat.hull = loss.left
  }

  expect lines[1] == "Round 2: Minnow lost a nail, and with it 1 plank and 2 crates."
  expect lines.last() == "Round 2: Minnow lost a nail, and with it 3 planks and 1 crate. She sank."
}

test "the log counts the crate that goes down with a ship" {
  boat = Ship { ..launch(:saffron, :sambuk), hull: worn(:sambuk, [:hard_in, :half_out, :ahead]) }
  expect report(Strike { round: 4, ship: boat, loss: boat.loss_in(:inner) })
    == "Round 4: Hoopoe lost a nail, and with it 3 planks and 1 crate. She sank."
}

// A ship meets at most six pulls before her last.
type EarlierPulls = List<Heading> where it.size <= 6

test "the helm foretells, and the log reports, every plank, crate and ship that a pull takes" (
  pulls: EarlierPulls,
  lane: Lane,
) {
  for id in 0..3 {
    start = arranged(List.filled_by(6, i => if i == id { at(5, lane) } else { Place.landed }))
    whole = worn(start.ships[id].design, pulls)
    if whole.nails.is_empty() { continue }
    var race = with_hull(start, id, whole)
    loss = race.forecast(id) else panic("she's alone at sea")
    (foretold, logged) =
      (outlook(race, id), report(Strike { round: 1, ship: race.ships[id], loss }))
    expect race.pull()

    after = race.ships[id]
    (planks, cargo) =
      (whole.planks.size - after.hull.planks.size, whole.crates() - after.hull.crates())
    expect foretold.contains("sinks") == (after.place is :sunk(_))
    expect logged.contains("sank") == (after.place is :sunk(_))
    for said in [foretold, logged] {
      expect said.replace("spare ", "").contains(" {planks} plank") == (planks > 0)
      expect said.contains(" {cargo} crate") == (cargo > 0)
    }
  }
}
