import ./chain { Nail, Point, keel }
import ./helpers/positions { worn }
import ./shipyard { Design }
import ./stowage { stowed }

// A slow version of the lookout, which remembers nothing. It counts a pull's damage as what's
// missing from the hull afterward.
pub fn plain_damage_ahead(hull: Hull, progress: Int, round: Int) -> Int {
  if round > 7 or progress + 4 * (7 - round) < 19 { return aboard(hull) }
  if progress >= 19 or hull.nails.is_empty() { return 0 }
  var least = aboard(hull)
  for heading in Heading.all {
    left = hull.pulled_toward(mountain_from(:inner, heading)).left
    next = progress + 4 - heading.turns.abs()
    exposed = aboard(hull) - aboard(left) + plain_damage_ahead(left, next, round + 1)
    least = min(least, (65 * exposed + 35 * plain_damage_ahead(hull, next, round + 1)) / 100)
  }

  (25 * plain_damage_ahead(hull, progress - 1, round) + 75 * least) / 100
}

pub fn aboard(hull: Hull) -> Int { 30 * hull.planks.size + 1000 * hull.crates() }

test "the lookout sees that losing one of a plank's two nails puts it at risk in the next round" {
  nails = [-9, 9].map(x => Nail { from: keel, to: 1, at: Point { x: i16(x), y: -6 } })
  planks: List<Plank> = [Plank { id: 1, strake: :port_inner, aft: -90, fore: 100, crates: 1 }]
  (sound, weakened) = (Hull { planks, nails }, Hull { planks, nails: nails[1..] })
  var lookout = Lookout()

  // She has no ray to spare, so one time in four she misses the tide and loses all 1,030.
  expect lookout.damage_ahead(sound, 15, 6) == 257

  // Otherwise, with one nail, she loses 65% of it to the last pull, which is 669.
  expect lookout.damage_ahead(weakened, 15, 6) == 759

  // A round earlier, she otherwise faces 65% of 759 and 35% of 257, which is 583.
  expect lookout.damage_ahead(sound, 11, 5) == 694

  expect lookout.damage_ahead(sound, 10, 5) == 1030
  expect lookout.damage_ahead(sound, finish, last_round) == 0
  expect lookout.damage_ahead(sound, finish, last_round + 1) == 1030
}

test "the lookout tells apart hulls that differ only in where their hauled crates lie" {
  var lookout = Lookout()
  bare = worn(:dhow, [:half_out])
  for i, plank in bare.planks {
    var laden = copy bare
    if plank.crates == 0 { laden.planks[i].crates = 1 }
    expect lookout.damage_ahead(laden, 12, 5) == plain_damage_ahead(laden, 12, 5)
  }
}

type Pulls = List<Heading> where it.size <= 4

// The slow version can only search the last few rounds.
type LateRound = Int where 5 <= it <= 8
type LateProgress = Int where 10 <= it <= 20
type Hauled = Int where 0 <= it <= 6

data Question {
  design: Design,
  pulls: Pulls,
  hauled: Hauled,
  progress: LateProgress,
  round: LateRound,
}

type Questions = List<Question> where it.size <= 6

test "one lookout that's asked about many ships agrees with a plain search" (questions: Questions) {
  var lookout = Lookout()
  for asked in questions {
    boat = stowed(worn(asked.design, asked.pulls), asked.hauled)
    expect lookout.damage_ahead(boat, asked.progress, asked.round)
      == plain_damage_ahead(boat, asked.progress, asked.round)
  }
}
