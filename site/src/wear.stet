// What stays true of a hull, however many pulls it has been through.
import ./chain { Nail, Point, Timber, is_chained, wreckage_holds_nothing }
import ./hull { Hull, Plank }
import ./shipyard { Design, build }

// The hull has some of the nails that she was built with, and just the planks that those hold. Each
// plank has the crates that it was built with, except that a spare may have been given one.
pub spec fn is_remnant(boat: Hull, design: Design) -> Bool {
  opaque

  built = build(design)
  boat.planks.map(bare) == built.planks.map(bare).filter(plank => is_chained(boat.nails, plank.id))
    and every nail in boat.nails { built.nails.has(nail) }
    and every plank in boat.planks {
      built.planks.has(plank) or (plank.crates == 1 and built.planks.has(bare(plank)))
    }
}

spec fn bare(plank: Plank) -> Plank { Plank { ..plank, crates: 0 } }

pub proof fn new_hull_is_remnant(design: Design) {
  claim is_remnant(build(design), design)

  chain.chains_cross_nails(build(design).nails)
}

pub proof fn pull_leaves_remnant(boat: Hull, design: Design, mountain: Point) {
  require is_remnant(boat, design) and not boat.nails.is_empty()
  claim is_remnant(boat.pulled_toward(mountain).left, design)

  drawn = boat.nearest_nail(mountain)
  others = boat.nails[..drawn] + boat.nails[drawn + 1..]
  kept = boat.pulled_toward(mountain).left.nails
  prove every timber: Timber {
    is_chained(kept, timber) == (is_chained(boat.nails, timber) and is_chained(others, timber))
  } by {
    wreckage_holds_nothing(others, kept, timber)
    wreckage_holds_nothing(kept, others, timber)
    wreckage_holds_nothing(others, boat.nails, timber)
  }

  bare_keeps_ids(boat.planks, others)
  filter_twice(
    build(design).planks.map(bare),
    plank => is_chained(boat.nails, plank.id),
    plank => is_chained(others, plank.id),
    plank => is_chained(kept, plank.id),
  )
}

// A nail can go back between two timbers that are aboard, as it then chains no plank that has gone.
pub proof fn mending_leaves_remnant(boat: Hull, design: Design, nail: Nail, mended: Hull) {
  require is_remnant(boat, design) and build(design).nails.has(nail)
  require boat.has_timber(nail.from) and boat.has_timber(nail.to)
  require mended.planks == boat.planks and mended.nails == boat.nails + [nail]
  claim is_remnant(mended, design)

  chain.chains_cross_nails(boat.nails)
  prove every timber: Timber {
    is_chained(mended.nails, timber) == is_chained(boat.nails, timber)
  } by {
    chain.brace_holds_nothing(boat.nails, nail, timber)
  }

  filter_same(
    build(design).planks.map(bare),
    plank => is_chained(boat.nails, plank.id),
    plank => is_chained(mended.nails, plank.id),
  )
}

// So `damage.cargo_outweighs_planks` covers every pull that a race can make.
pub proof fn few_planks_fall(boat: Hull, design: Design, mountain: Point) {
  require is_remnant(boat, design) and not boat.nails.is_empty()
  claim boat.pulled_toward(mountain).fallen.size <= chain.most_timbers
}

proof fn bare_keeps_ids(planks: [Plank], nails: [Nail]) {
  claim planks.filter(plank => is_chained(nails, plank.id)).map(bare)
    == planks.map(bare).filter(plank => is_chained(nails, plank.id))

  if not planks.is_empty() { bare_keeps_ids(planks[..planks.size - 1], nails) }
}

proof fn filter_twice(
  planks: [Plank],
  first: fn(Plank) -> Bool,
  second: fn(Plank) -> Bool,
  both: fn(Plank) -> Bool,
) {
  require every plank in planks { both(plank) == (first(plank) and second(plank)) }
  claim planks.filter(first).filter(second) == planks.filter(both)

  if not planks.is_empty() { filter_twice(planks[..planks.size - 1], first, second, both) }
}
