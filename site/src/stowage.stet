// Where a ship puts the crates that she hauls aboard.
import ./hull { Hull, Plank }

pub fn spare_planks(boat: Hull) -> Int { boat.planks.count(plank => plank.crates == 0) }

// Starboard fills before port, then inner before outer, and then the stern before the bow.
spec fn fills_before(a: Plank, b: Plank) -> Bool {
  if a.strake.side != b.strake.side { return a.strake is :starboard_inner | :starboard_outer }
  if a.strake != b.strake { b.strake.is_outer } else { a.aft < b.aft }
}

// The hull with one more crate on each spare plank, until planks or crates run out.
pub fn stowed(boat: Hull, crates: Int) -> Hull {
  require crates >= 0
  claim result.crates() == boat.crates() + min(crates, spare_planks(boat))
  claim if crates == 0 { result == boat }

  // No nail or plank comes or goes, and no crate that was aboard is moved.
  claim result.nails == boat.nails and result.planks.size == boat.planks.size
  claim every i, plank in boat.planks {
    result.planks[i] == plank
      or (plank.crates == 0 and result.planks[i] == Plank { ..plank, crates: 1 })
  }

  // No spare plank is passed over.
  claim every i, filled in result.planks {
    every other in result.planks {
      if filled != boat.planks[i] and other.crates == 0 { not fills_before(other, filled) }
    }
  }

  var laden = copy boat
  for _ in 0..crates {
    next = next_to_fill(laden.planks) else break
    laden.planks[next].crates = 1
  }

  laden
}

fn next_to_fill(planks: [Plank]) -> Int? {
  unfilled = planks.filter(plank => plank.crates == 0)
  planks.find(try unfilled.min_by(plank => (plank.strake.turn_to_fill, plank.aft)))
}
