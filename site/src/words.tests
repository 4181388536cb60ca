import ./damage { worn }
import ./game { arranged }
import ./sea { Spot }
import ./ship { Place, Ship, launch }

const wreck = Place.sunk(Spot { ray: 9, lane: :inner })

fn ended_with_wreck(id: ShipId?) -> Game {
  arranged(List.filled_by(6, i => if id == ShipId(i) { wreck } else { Place.landed }))
}

expect verdict(Logbook {}, ended_with_wreck(none)) == "A draw"
expect verdict(Logbook {}, ended_with_wreck(3)) == "You win"
expect verdict(Logbook { rival: :admiral }, ended_with_wreck(0)) == "The admiral wins"
expect verdict(Logbook { rival: none }, ended_with_wreck(0)) == "Pearl wins"
expect ship_status(ended_with_wreck(0), 0) == "Sunk"

test "a ship that's pulled to pieces is reported plank by plank, until she sinks" {
  var boat = launch(:pearl, :sambuk), lines = List<Text>()
  while not boat.hull.nails.is_empty() {
    loss = boat.loss_in(:inner)
    lines.push(report(Strike { round: 2, ship: boat, loss }))
    boat.hull = loss.left
  }

  expect lines[1] == "Round 2: Minnow lost a nail, and with it 1 plank and 2 crates."
  expect lines.last() == "Round 2: Minnow lost her last nail, and sank."
}

test "the log counts the crate that goes down with a ship" {
  boat = Ship { ..launch(:saffron, :sambuk), hull: worn(:sambuk, [:hard_in, :half_out, :ahead]) }
  expect report(Strike { round: 4, ship: boat, loss: boat.loss_in(:inner) })
    == "Round 4: Hoopoe lost a nail, and with it 3 planks and 1 crate. She sank."
}
