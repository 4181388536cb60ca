// A hull is a keel, with planks nailed to it and to each other. This is how it comes apart.
import ./chain { Nail, Point, Timber, held_timbers, is_chained, keel }

// A strake is a row of planks from stern to bow. Port is the negative side.
pub table Strake  | side: Int | is_outer: Bool | turn_to_fill: Int {
  port_outer      | -1        | true           | 4
  port_inner      | -1        | false          | 3
  starboard_inner | 1         | false          | 1
  starboard_outer | 1         | true           | 2
}

// A plank that has no crates on it is a spare.
pub data Plank { key id: Timber, strake: Strake, aft: i16, fore: i16, crates: u8 }

// Only what's still aboard is listed.
pub data Hull { planks: List<Plank>, nails: List<Nail> }

// What comes of drawing one nail: the planks that fall, and the hull that's left.
pub data Loss { nail: Nail, fallen: List<Plank>, left: Hull }

pub fn crates_on(planks: [Plank]) -> Int { planks.sum(plank => Int(plank.crates)) }

pub fn Hull.crates(self) -> Int { crates_on(@planks) }

pub fn Hull.has_timber(self, timber: Timber) -> Bool {
  timber == keel or @planks.any(plank => plank.id == timber)
}

pub fn Loss.crates(self) -> Int { crates_on(@fallen) }

pub fn squared_distance(a: Point, b: Point) -> Int {
  (along, across) = (Int(a.x) - b.x, Int(a.y) - b.y)
  along * along + across * across
}

pub fn Hull.nearest_nail(self, mountain: Point) -> Int {
  require not @nails.is_empty()
  claim 0 <= result < @nails.size
  claim every nail in @nails {
    squared_distance(@nails[result].at, mountain) <= squared_distance(nail.at, mountain)
  }

  var nearest = 0
  for i, nail in @nails {
    if squared_distance(nail.at, mountain) < squared_distance(@nails[nearest].at, mountain) {
      nearest = i
    }
  }

  nearest
}

// Works out what a mountain at this point would do to the hull.
pub fn Hull.pulled_toward(self, mountain: Point) -> Loss {
  require not @nails.is_empty()
  spec drawn = @nearest_nail(mountain)
  spec others = @nails[..drawn] + @nails[drawn + 1..]
  claim result.nail == @nails[drawn]

  // A plank falls if no chain of the other nails joins it to the keel, and stays if one does.
  claim result.fallen == @planks.filter(plank => not is_chained(others, plank.id))
  claim result.left.planks == @planks.filter(plank => is_chained(others, plank.id))

  // No second nail is drawn. One only leaves if both of the planks that it's in have fallen.
  claim result.left.nails
    == others.filter(nail => is_chained(others, nail.from) or is_chained(others, nail.to))

  // No plank is left floating beside the ship: the nails that stay aboard are enough to hold it.
  claim every plank in result.left.planks { is_chained(result.left.nails, plank.id) } by {
    chain.wreckage_holds_nothing(others, result.left.nails, plank.id)
  }

  // No crate appears, and none goes missing except on a plank that fell.
  claim result.left.crates() + result.crates() == @crates()

  var nails = copy @nails
  nail = nails.remove(@nearest_nail(mountain))
  held = held_timbers(nails)
  Loss {
    nail,
    fallen: @planks.filter(plank => not held[plank.id]),
    left: Hull {
      planks: @planks.filter(plank => held[plank.id]),
      nails: nails.filter(other => held[other.from] or held[other.to]),
    },
  }
}
