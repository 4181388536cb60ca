// What became of a side's crates.
import ./game { Game }
import ./ship { Side }
import ./shipyard { build }

// Once the race is over, the crates that are still at sea have missed the tide.
pub data Account { sailed_with: Int, hauled: Int, lost: Int, at_sea: Int }

pub fn account_of(game: Game, side: Side) -> Account {
  claim result.sailed_with == 15
  claim result.sailed_with + result.hauled - result.lost - result.at_sea == game.landed(side)

  fleet = game.ships.filter(ship => ship.side == side)
  Account {
    sailed_with: fleet.sum(ship => build(ship.design).crates()),
    hauled: fleet.sum(ship => ship.hauled),
    lost: fleet.sum(ship => ship.lost),
    at_sea: fleet.sum(ship => if ship.place == :landed { 0 } else { ship.hull.crates() }),
  }
}
