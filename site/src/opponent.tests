import ./game { arranged, at, last_round, spot }
import ./ship { Place }

// A side that has no captain sails each ship straight ahead, as far as it can.
fn race(saffron: Rank?, pearl: Rank?, seed: Int) -> Game {
  var game = Game()
  while not game.is_over() {
    if game.pull() { continue }
    captain = if game.turn() == :saffron { saffron } else { pearl }
    order = if captain is some(rank) { choose_order(game, rank, seed) } else { dash(game) }
    if not game.give(order else panic("no order was chosen")) { panic("the order was refused") }
  }

  game
}

fn dash(game: Game) -> Order? {
  ship = try game.ready_ships().first()
  Order { ship, goal: try game.goals(ship).last(), heading: :ahead }
}

fn wins_out_of_six(captain: Rank, other: Rank?) -> Int {
  [1, 2, 3].count(seed => race(captain, other, seed).winner() == :saffron)
    + [1, 2, 3].count(seed => race(other, captain, seed).winner() == :pearl)
}

test "over six races, each rank beats the one below it, and a headlong dash mostly loses" {
  set_time_limit(120s)
  expect wins_out_of_six(:deckhand, none) >= 4
  expect wins_out_of_six(:navigator, none) == 6
  expect wins_out_of_six(:navigator, :deckhand) >= 4
  expect wins_out_of_six(:admiral, :navigator) >= 4
}

test "a ship that's alone turns so that no cargo detaches" {
  var game = arranged([:landed, at(12, :inner), :landed, :landed, :landed, :landed])
  expect game.pull()
  expect game.ships[1].loss_in(:inner).crates() == 2
  expect game.give(choose_order(game, each(Rank.all), each(0..4)) else panic("no order"))
  expect game.forecast(1)?.crates() == 0
}

test "a ship that can reach the harbor in the last round lands" {
  game = arranged([at(16, :inner), at(17, :inner), :landed], waiting: [0], round: last_round)
  expect choose_order(game, each(Rank.all), each(0..4))?.goal == :harbor
}

test "sheltering a friend is a gain, and sheltering a rival is a loss" {
  behind = Choice {
    order: Order { ship: 1, goal: spot(5, :outer), heading: :ahead },
    side: :saffron,
    exposed: 900,
    sheltered: 100,
  }

  front = Choice {
    order: Order { ship: 0, goal: spot(5, :inner), heading: :ahead },
    side: :saffron,
    exposed: 30,
    sheltered: 0,
  }

  expect gain([behind], front) == 770
  expect gain([Choice { ..behind, side: :pearl }], front) == -830
  expect gain([front], behind) == -100
}

test "there's no order to choose once the race is over" {
  expect choose_order(arranged(List.filled(ship_count, Place.landed)), :admiral, 1) is none
}
