// How crates in the water drift. They're listed by their spots, with an entry for each crate.
import ./sea { Ray, Spot }

pub const rays_adrift = 3

// Where a pull carries a crate that's at this spot. It's none if the crate is swept away.
pub fn drifted(from: Spot) -> Spot? {
  claim (result is none) == (from.ray + 3 > 18)
  claim if result is some(to) {
    to.ray == from.ray + 3 and Int(to.lane) == min(Int(from.lane) + 1, 2)
  }

  ray = try Ray.of(from.ray + rays_adrift)
  Spot { ray, lane: if from.lane == :inner { :middle } else { :outer } }
}

// Where these crates are after a pull, leaving out those that are swept away.
pub fn carried_on(crates: [Spot]) -> List<Spot> {
  claim every spot: Spot {
    result.count(it => it == spot) == crates.count(it => drifted(it) == spot)
  }

  claim result.size + crates.count(it => drifted(it) is none) == crates.size

  crates.filter_map(drifted)
}

// The crates that stay in the water when this many are hauled from a spot.
pub fn left_adrift(crates: [Spot], spot: Spot, hauled: Int) -> List<Spot> {
  require 0 <= hauled <= crates.count(it => it == spot)
  claim result.size == crates.size - hauled
  claim every other: Spot {
    result.count(it => it == other)
      == crates.count(it => it == other) - if other == spot { hauled } else { 0 }
  }

  crates.filter(it => it != spot) + List.filled(crates.count(it => it == spot) - hauled, spot)
}

test drifted {
  Spot { ray: 4, lane: :inner }  => Spot { ray: 7, lane: :middle }
  Spot { ray: 7, lane: :middle } => Spot { ray: 10, lane: :outer }
  Spot { ray: 15, lane: :outer } => Spot { ray: 18, lane: :outer }
  Spot { ray: 16, lane: :inner } => none
}
