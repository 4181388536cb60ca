import random
import ../chain { Nail, Point, keel }
import ../helpers/positions { alone, at, spot, with_ship }
import ../hull { Hull }

fn with_spare(ship: ShipId, goal: Goal) -> Order {
  Order { ship, goal, heading: :ahead, drives_spare: true }
}

// This ship is alone at sea, and has held her spot through a pull at each of these headings.
fn pulled_at(id: ShipId, headings: [Heading]) -> Game {
  var game = Game { ..alone(id, at(5, :middle)), spare_nails: [:saffron, :pearl] }
  for heading in headings {
    if not game.give(Order { ship: id, goal: spot(5, :middle), heading }) or not game.pull() {
      panic("she can't hold her spot")
    }
  }

  game
}

test "the spare nail is the last that was drawn, costs no speed, and can be drawn again" {
  var game = pulled_at(2, [:ahead, :hard_in]), plain = copy game
  expect game.give(with_spare(2, spot(6, :inner)))
  expect plain.give(Order { ship: 2, goal: spot(6, :inner), heading: :ahead })
  expect game.ships[2].hull.nails.size == 13
  expect game.ships[2].hull.nails.filter(it => not plain.ships[2].hull.nails.has(it))
    == [Nail { from: keel, to: 7, at: Point { x: 74, y: 6 } }]
  expect Side.all.map(side => game.has_spare_nail(side)) == [false, true]
  expect game.pull() and plain.pull() and game.goals(2) == plain.goals(2)

  var again = pulled_at(2, [:ahead]), once = copy again.ships[2]
  expect again.give(with_spare(2, spot(5, :middle))) and again.pull() and again.ships[2] == once
}

test "a spare nail is refused at the harbor, before a nail is drawn, and a second time" {
  var whole = pulled_at(2, []), second = pulled_at(2, [:ahead])
  expect not whole.give(with_spare(2, spot(6, :inner))) and whole == pulled_at(2, [])

  var home = with_ship(second, 2, Ship { ..second.ships[2], place: at(17, :inner) })
  expect home.allows(2, :harbor) and not home.give(with_spare(2, :harbor))

  expect second.give(with_spare(2, spot(6, :inner))) and second.pull()
  expect not second.give(with_spare(2, spot(7, :inner)))
}

test "a nail that took a plank with it can't go back, but a later one can" {
  var game = pulled_at(2, [:ahead, :ahead])
  expect game.ships[2].hull.planks.size == 9
  expect not game.give(with_spare(2, spot(6, :inner))) and game.has_spare_nail(:saffron)

  game = pulled_at(2, [:ahead, :ahead, :hard_out])
  expect game.give(with_spare(2, spot(6, :middle)))
  expect (game.ships[2].hull.planks.size, game.ships[2].hull.nails.size) == (9, 12)
}

test "the race says why a ship can't drive the spare nail, and a spent one comes first" {
  expect pulled_at(2, []).spare_nail_refusal(2) == :nothing_drawn
  expect pulled_at(2, [:ahead]).spare_nail_refusal(2) is none
  expect pulled_at(2, [:ahead, :ahead]).spare_nail_refusal(2) == :plank_fell
  spent = Game { ..pulled_at(2, [:ahead, :ahead]), spare_nails: [:pearl] }
  expect spent.spare_nail_refusal(2) == :none_in_hand
}

// A slow model of the spare nail, which gives a ship the nails that she had before her last pull.
test "all through a race, a spare nail undoes a ship's last pull, if that took no plank" (
  seed: u16,
  has_friend: Bool,
) {
  var game = Game(has_salvage: true, has_friend: has_friend), rng = random.new(seed)
  var in_hand = [true, has_friend], earlier = List<Hull?>.filled(ship_count, none)
  while not game.is_over() {
    before = copy game.ships
    if game.pull() {
      for id, ship in before {
        if game.ships[id].hull != ship.hull { earlier[id] = ship.hull }
      }

      continue
    }

    ready = game.ready_ships()
    id = ready[rng.below(ready.size)]
    (goals, hull) = (game.goals(id).reversed(), before[id].hull)
    order = Order {
      ship: id,
      goal: goals[rng.below(min(5, goals.size))],
      heading: Heading.all[rng.below(5)],
    }

    if rng.below(2) == 0 {
      is_due =
        in_hand[id / 3] and order.goal != :harbor and earlier[id]?.planks.size == hull.planks.size
      expect game.give(Order { ..order, drives_spare: true }) == is_due
      if is_due {
        nails = earlier[id]?.nails else []
        expect game.ships[id].hull.nails.size == nails.size
        expect nails.all(it => game.ships[id].hull.nails.has(it))
        in_hand[id / 3] = false
        continue
      }
    }

    expect game.give(order) and game.ships[id].hull.nails == hull.nails
    expect Side.all.map(side => game.has_spare_nail(side)) == in_hand
  }
}
