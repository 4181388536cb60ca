import ../helpers/positions { arranged, at }
import ../ship { Place }

test "cargo that's still at sea when the harbor closes counts for nothing" {
  var game = arranged(
    [:landed, :landed, at(18, :inner), at(17, :inner), at(16, :inner), :landed],
    round: last_round,
  )
  expect game.winner() is none
  expect game.pull() and game.is_over()
  expect (game.landed(:saffron), game.landed(:pearl)) == (8, 7)
  expect game.winner() == :saffron
}

test "crates that have landed are no longer to come" {
  game = arranged([:landed, at(18, :inner)])
  expect (game.landed(:saffron), game.at_stake(:saffron), game.at_stake(:pearl)) == (3, 12, 15)
}

test "equal cargo is a draw" {
  game = arranged(List.filled(ship_count, Place.landed))
  expect game.is_over() and game.winner() is none
}
