// Which timbers of a hull are still joined to its keel, by a chain of nails.

pub const most_timbers = 12

// A timber is the keel or a plank, and is known by its number.
pub type Timber = Int where 0 <= it < most_timbers

pub const keel: Timber = 0

// A place in a hull's own drawing, where x runs toward the bow and y toward starboard.
pub data Point { x: i16, y: i16 }

pub data Nail { from: Timber, to: Timber, at: Point }

pub spec data Chain { timbers: List<Timber> }

pub spec fn are_nailed(nails: [Nail], a: Timber, b: Timber) -> Bool {
  any nail in nails {
    (nail.from == a and nail.to == b) or (nail.from == b and nail.to == a)
  }
}

// A chain starts at the keel, and each of its timbers is nailed to the one before.
pub spec fn leads_to(nails: [Nail], chain: Chain, end: Timber) -> Bool {
  timbers = chain.timbers
  timbers.size > 0
    and timbers[0] == keel
    and timbers[timbers.size - 1] == end
    and every i in 1..timbers.size { are_nailed(nails, timbers[i - 1], timbers[i]) }
}

pub spec fn is_chained(nails: [Nail], timber: Timber) -> Bool {
  any chain: Chain { leads_to(nails, chain, timber) }
}

// Says of each timber whether some chain of these nails joins it to the keel.
pub fn held_timbers(nails: [Nail]) -> [Bool; most_timbers] {
  claim every timber: Timber { result[timber] == is_chained(nails, timber) }

  var held = [false; most_timbers]
  held[keel] = true
  prove leads_to(nails, Chain { timbers: [keel] }, keel)
  loop {
    invariant held[keel]
    invariant every timber: Timber {
      if held[timber] { is_chained(nails, timber) }
    }

    // The search spreads from the keel, across any nail that has just one timber held.
    bridge = nails.first_where(nail => held[nail.from] != held[nail.to]) else break
    proof chain_grows(nails, bridge.from, bridge.to)
    proof chain_grows(nails, bridge.to, bridge.from)
    held[bridge.from] = true
    held[bridge.to] = true
  }

  // No nail leads out of the timbers that are held, so no chain does either.
  held
}

proof fn chain_grows(nails: [Nail], end: Timber, next: Timber) {
  require are_nailed(nails, end, next)
  claim if is_chained(nails, end) { is_chained(nails, next) }

  prove every chain: Chain {
    if leads_to(nails, chain, end) { is_chained(nails, next) }
  } by {
    prove leads_to(nails, Chain { timbers: chain.timbers + [next] }, next)
  }
}

// The keel is held, and a nail holds both of its timbers or neither.
pub proof fn chains_cross_nails(nails: [Nail]) {
  claim is_chained(nails, keel)
  claim every nail in nails { is_chained(nails, nail.from) == is_chained(nails, nail.to) } by {
    chain_grows(nails, nail.from, nail.to)
  }

  prove leads_to(nails, Chain { timbers: [keel] }, keel)
}

// A new nail between two timbers that are held already holds nothing more.
pub proof fn brace_holds_nothing(nails: [Nail], brace: Nail, end: Timber) {
  require is_chained(nails, brace.from) and is_chained(nails, brace.to)
  claim is_chained(nails + [brace], end) == is_chained(nails, end)

  chains_cross_nails(nails)
  prove every chain: Chain {
    if leads_to(nails + [brace], chain, end) { is_chained(nails, end) }
  } by {
    chain_stays_held(nails, nails + [brace], chain, end)
  }
}

// If no nail leads out of the timbers that are held, no chain does.
proof fn chain_stays_held(nails: [Nail], more: [Nail], chain: Chain, end: Timber) {
  require every nail in more { is_chained(nails, nail.from) == is_chained(nails, nail.to) }
  require leads_to(more, chain, end)
  claim is_chained(nails, end)
  decreases chain.timbers.size

  last = chain.timbers.size - 1
  if last > 0 {
    chain_stays_held(nails, more, Chain { timbers: chain.timbers[..last] }, chain.timbers[last - 1])
  }
}

// A chain never uses a nail that's only in fallen planks.
pub proof fn wreckage_holds_nothing(nails: [Nail], kept: [Nail], end: Timber) {
  require every nail in nails {
    if is_chained(nails, nail.from) or is_chained(nails, nail.to) { kept.has(nail) }
  }

  claim if is_chained(nails, end) { is_chained(kept, end) }

  prove every chain: Chain {
    if leads_to(nails, chain, end) { is_chained(kept, end) }
  } by {
    prove every i in 1..chain.timbers.size {
      are_nailed(kept, chain.timbers[i - 1], chain.timbers[i])
    } by {
      prove leads_to(nails, Chain { timbers: chain.timbers[..i] }, chain.timbers[i - 1])
    }
  }
}
