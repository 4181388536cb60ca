import ./damage { aboard, plain_damage_ahead, worn }
import ./game { arranged, at, last_round, spot, with_hull }
import ./sea { Lane }
import ./ship { Place }

// A side that has no captain sails each ship straight ahead, as far as it can.
fn race(saffron: Rank?, pearl: Rank?, seed: Int) -> Game {
  var game = Game()
  while not game.is_over() {
    if game.pull() { continue }
    captain = if game.turn() == :saffron { saffron } else { pearl }
    order = if captain is some(rank) { choose_order(game, rank, seed) } else { dash(game) }
    if not game.give(order else panic("no order was chosen")) { panic("the order was refused") }
  }

  game
}

fn dash(game: Game) -> Order? {
  ship = try game.ready_ships().first()
  Order { ship, goal: try game.goals(ship).last(), heading: :ahead }
}

fn wins_out_of_six(captain: Rank, other: Rank?) -> Int {
  [1, 2, 3].count(seed => race(captain, other, seed).winner() == :saffron)
    + [1, 2, 3].count(seed => race(other, captain, seed).winner() == :pearl)
}

test "over six races, each rank beats the one below it, and a headlong dash mostly loses" {
  set_time_limit(120s)
  expect wins_out_of_six(:deckhand, none) >= 4
  expect wins_out_of_six(:navigator, none) == 6
  expect wins_out_of_six(:navigator, :deckhand) >= 4
  expect wins_out_of_six(:admiral, :navigator) >= 4
}

test "a ship that's alone turns so that no cargo detaches" {
  var game = arranged([:landed, at(12, :inner), :landed, :landed, :landed, :landed])
  expect game.pull()
  expect game.ships[1].loss_in(:inner).crates() == 2
  expect game.give(choose_order(game, each(Rank.all), each(0..4)) else panic("no order"))
  expect game.forecast(1)?.crates() == 0
}

// Roc is alone at sea in the fourth round, and has lain ahead in the inner lane for three pulls.
fn roc_alone() -> Game {
  places = [:landed, :landed, at(9, :middle), :landed, :landed, :landed]
  with_hull(arranged(places, waiting: [2], round: 4), 2, worn(:baghlah, [:ahead, :ahead, :ahead]))
}

fn cost_of_exposure(game: Game, order: Order, rank: Rank) -> Int {
  var lookout = Lookout()
  choice = weigh(game, order, rank, edit lookout)
  choice.exposed - choice.sheltered
}

test "an order is weighed by the nail that's nearest from its own lane" {
  orders = Lane.all.map(lane => Order { ship: 2, goal: spot(11, lane), heading: :ahead })
  expect orders.map(order => cost_of_exposure(roc_alone(), order, :deckhand)) == [1030, 1030, 30]
}

test "exposure costs what the race then takes, and above a deckhand, what that leaves at risk" {
  order = Order { ship: 2, goal: each(roc_alone().goals(2)), heading: each(Heading.all) }
  var after = roc_alone()
  expect after.give(order) and after.pull()
  (whole, left) = (roc_alone().ships[2].hull, after.ships[2].hull)
  some(:spot(next)) = after.goals(2).last() else panic("she's still far from the harbor")
  now = aboard(whole) - aboard(left)
  later = plain_damage_ahead(left, next.ray, 5) - plain_damage_ahead(whole, next.ray, 5)
  expect Rank.all.map(rank => cost_of_exposure(roc_alone(), order, rank))
    == [now, now + later, now + later]
}

test "a ship that can reach the harbor in the last round lands" {
  game = arranged([at(16, :inner), at(17, :inner), :landed], waiting: [0], round: last_round)
  expect choose_order(game, each(Rank.all), each(0..4))?.goal == :harbor
}

test "sheltering a friend is a gain, and sheltering a rival is a loss" {
  behind = Choice {
    order: Order { ship: 1, goal: spot(5, :outer), heading: :ahead },
    side: :saffron,
    exposed: 900,
    sheltered: 100,
  }

  front = Choice {
    order: Order { ship: 0, goal: spot(5, :inner), heading: :ahead },
    side: :saffron,
    exposed: 30,
    sheltered: 0,
  }

  expect gain([behind], front) == 770
  expect gain([Choice { ..behind, side: :pearl }], front) == -830
  expect gain([front], behind) == -100
}

test "there's no order to choose once the race is over" {
  expect choose_order(arranged(List.filled(ship_count, Place.landed)), :admiral, 1) is none
}
