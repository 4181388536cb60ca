// How the opponent judges damage: by what would detach, now and on the rest of the way home.
import ./chain
import ./game { last_round, seems_too_slow }
import ./hull { Hull, Loss, Plank, crates_on }
import ./sea { Heading, Lane, finish, mountain_from, reach }

// One crate is worth more than all of a ship's planks together.
pub const crate_worth = 1000
const plank_worth = 30

// A ship expects to be exposed in this many of every hundred later rounds.
const exposed_percent = 65

// It expects to find the spot that it wanted taken this often, and to fall a ray short.
const crowded_percent = 25

fn worth(planks: [Plank]) -> Int {
  claim result == value_of(planks)

  planks.sum(plank => plank_worth + crate_worth * Int(plank.crates))
}

pub fn damage(loss: Loss) -> Int {
  claim result == plank_worth * loss.fallen.size + crate_worth * loss.crates()

  worth(loss.fallen)
}

// Of two pulls, the one that costs more crates is always judged the worse.
pub proof fn cargo_outweighs_planks(a: Loss, b: Loss) {
  require a.crates() < b.crates() and a.fallen.size <= chain.most_timbers
  claim damage(a) < damage(b)
}

spec fn value_of(planks: [Plank]) -> Int {
  plank_worth * planks.size + crate_worth * crates_on(planks)
}

// What the lookout would answer if it remembered nothing.
pub spec fn expected_damage(hull: Hull, progress: Int, round: Int) -> Int {
  decreases (max(0, last_round + 1 - round), 1, max(0, progress + 4 * (last_round - round)))

  furthest = progress + Lane.inner.speed * (last_round - round)
  if round > last_round or furthest < finish { return value_of(hull.planks) }
  if progress >= finish or hull.nails.is_empty() { return 0 }
  crowded = expected_damage(hull, progress - 1, round)
  clear = least_damage(hull, Heading.all, progress, round)
  (crowded_percent * crowded + (100 - crowded_percent) * clear) / 100
}

// The best of these headings. An exposed ship loses what detaches, and sails on with what's left.
spec fn least_damage(hull: Hull, headings: [Heading], progress: Int, round: Int) -> Int {
  decreases (max(0, last_round + 1 - round), 0, headings.size)

  if headings.is_empty() or round > last_round or hull.nails.is_empty() {
    return value_of(hull.planks)
  }

  heading = headings[headings.size - 1]
  loss = hull.pulled_toward(mountain_from(:inner, heading))
  next = progress + reach(:inner, heading)
  exposed = value_of(loss.fallen) + expected_damage(loss.left, next, round + 1)
  sheltered = expected_damage(hull, next, round + 1)
  min(
    least_damage(hull, headings[..headings.size - 1], progress, round),
    (exposed_percent * exposed + (100 - exposed_percent) * sheltered) / 100,
  )
}

// Two hulls with the same nails may have hauled different crates, so the whole hull is remembered.
data Voyage { hull: Hull, progress: Int, round: Int }

// Looks down the rest of a ship's course, and remembers what it has worked out.
pub type Lookout { known: Map<Voyage, Int> = Map() }
  claim every voyage, answer in @known {
    answer == expected_damage(voyage.hull, voyage.progress, voyage.round)
  }

pub fn Lookout.new() -> Lookout { Lookout {} }

// The damage that a hull can expect, if it gets this far in this round, and then keeps to the inner
// lane and steers as well as it can. Missing the tide loses everything.
pub fn Lookout.damage_ahead(edit self, hull: Hull, progress: Int, round: Int) -> Int {
  claim result == expected_damage(hull, progress, round)

  if seems_too_slow(round, progress) { return worth(hull.planks) }
  if progress >= finish or hull.nails.is_empty() { return 0 }
  voyage = Voyage { hull: copy hull, progress, round }
  if @known.get(voyage) is some(known) { return known }

  var least = worth(hull.planks)
  for tried, heading in Heading.all {
    invariant least == least_damage(hull, Heading.all[..tried], progress, round)

    loss = hull.pulled_toward(mountain_from(:inner, heading))
    next = progress + reach(:inner, heading)
    exposed = damage(loss) + @damage_ahead(loss.left, next, round + 1)
    sheltered = @damage_ahead(hull, next, round + 1)
    least = min(least, blend(exposed, exposed_percent, sheltered))
  }

  expected = blend(@damage_ahead(hull, progress - 1, round), crowded_percent, least)
  @known[voyage] = expected
  expected
}

fn blend(risk: Int, percent: Int, otherwise: Int) -> Int {
  (risk * percent + otherwise * (100 - percent)) / 100
}
