import ../chain { held_timbers }
import ../helpers/positions { alone, arranged, at, spot, with_hull }
import ../hull { Hull }

// Hoopoe is left with only her first few nails, and the planks that they hold.
fn with_nails(game: Game, count: Int) -> Game {
  whole = game.ships[0].hull
  nails = whole.nails[..count]
  with_hull(game, 0, Hull { planks: whole.planks.filter(it => held_timbers(nails)[it.id]), nails })
}

fn nail_counts(game: Game) -> List<Int> { game.ships.map(ship => Int(ship.hull.nails.size)) }

test "only the first ship on each ray loses a nail, whoever's it is" {
  var game = arranged([
    at(2, :outer), at(2, :inner), at(3, :outer), at(2, :middle), at(3, :middle), at(4, :outer),
  ])
  expect nail_counts(game) == [10, 11, 14, 10, 11, 14]
  expect game.pull()
  expect nail_counts(game) == [10, 10, 14, 10, 10, 13]
  expect not game.pull()
}

test "a ship gives no shelter until it has sailed" {
  game = arranged([at(2, :inner), at(2, :outer), at(3, :inner), at(3, :middle)], waiting: [0])
  expect game.shield(Spot { ray: 2, lane: :outer }) is none
  expect game.shield(Spot { ray: 3, lane: :outer }) == 2
}

test "a ship that loses its last nail sinks, but still shelters the one behind it that round" {
  var game =
    with_nails(arranged([at(2, :inner), at(2, :outer), :landed, :landed, :landed, :landed]), 1)
  expect game.pull()
  expect game.ships[0].place is :sunk(_) and game.ships[0].hull.crates() == 0
  expect game.ships[1].hull.nails.size == 11
}

test "a first ship that has lost every crate stays afloat until her last nail goes" {
  // Her two nails hold just one spare plank to her keel.
  var game = with_nails(alone(0, at(2, :inner), has_sailed: true), 2)
  expect game.pull()
  expect game.ships[0].hull.crates() == 0 and game.ships[0].place == at(2, :inner)
  expect game.give(Order { ship: 0, goal: spot(3, :inner), heading: :ahead }) and game.pull()
  expect game.ships[0].place == :sunk(Spot { ray: 3, lane: :inner })
}
