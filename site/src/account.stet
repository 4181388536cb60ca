// What became of a side's crates.
import ./game { Game }
import ./ship { Side }
import ./shipyard { build }

// Once the race is over, the crates that are still at sea have missed the tide.
pub data Account { sailed_with: Int, hauled: Int, lost: Int, at_sea: Int }

pub fn account_of(game: Game, side: Side) -> Account {
  claim result.sailed_with == 15
  claim result.sailed_with + result.hauled - result.lost - result.at_sea == game.landed(side)

  var account = Account { sailed_with: 0, hauled: 0, lost: 0, at_sea: 0 }
  for id, ship in game.ships {
    invariant account.sailed_with + account.hauled - account.lost - account.at_sea
      == game.ships[..id].sum(it => if it.side == side and it.place == :landed {
        it.hull.crates()
      } else {
        0
      })

    // A fleet's ships are launched with 3, 5 and 7 crates.
    invariant account.sailed_with == [0, 3, 8, 15][(id - 3 * Int(side)).clamp(0, 3)]

    if ship.side != side { continue }
    account.sailed_with += build(ship.design).crates()
    account.hauled += ship.hauled
    account.lost += ship.lost
    if ship.place != :landed { account.at_sea += ship.hull.crates() }
  }

  account
}
