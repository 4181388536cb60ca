// The three kinds of ship, as they're launched.
import ./chain { Nail, Point, Timber, keel }
import ./hull { Hull, Plank, Strake }

// `beam` is the width of the planking on one side of the keel, amidships.
pub table Design | beam: Int {
  sambuk         | 46
  dhow           | 50
  baghlah        | 54
}

pub fn build(design: Design) -> Hull {
  claim not result.nails.is_empty()

  match design {
    :sambuk => sambuk()
    :dhow => dhow()
    :baghlah => baghlah()
  }
}

// It has more spare planks than crates, so it makes a good shield for the others.
fn sambuk() -> Hull {
  Hull {
    planks: [
      plank(1, :port_outer, -90, -28),
      plank(2, :port_outer, -28, 32, crates: 2),
      plank(3, :port_outer, 32, 100),
      plank(4, :port_inner, -90, 100),
      plank(5, :starboard_inner, -90, 100),
      plank(6, :starboard_outer, -90, -5),
      plank(7, :starboard_outer, -5, 100, crates: 1),
    ],
    nails: [
      nail(keel, 4, -70, -6), nail(keel, 4, 64, -6), nail(keel, 5, -42, 6), nail(keel, 5, -20, 6),
      nail(1, 2, -28, -39), nail(4, 2, 25, -28), nail(4, 3, 50, -26),
      nail(5, 6, -76, 22), nail(5, 7, 53, 25), nail(6, 7, -5, 39),
    ],
  }
}

fn dhow() -> Hull {
  Hull {
    planks: [
      plank(1, :port_outer, -90, -34, crates: 1),
      plank(2, :port_outer, -34, 28, crates: 2),
      plank(3, :port_outer, 28, 100),
      plank(4, :port_inner, -90, 2),
      plank(5, :port_inner, 2, 100),
      plank(6, :starboard_inner, -90, 100),
      plank(7, :starboard_outer, -90, 8, crates: 1),
      plank(8, :starboard_outer, 8, 100, crates: 1),
    ],
    nails: [
      nail(keel, 4, -78, -6), nail(keel, 5, 74, -6), nail(keel, 6, -30, 6), nail(keel, 6, 2, 6),
      nail(keel, 6, 40, 6), nail(1, 2, -34, -42), nail(4, 1, -70, -25), nail(5, 2, 21, -30),
      nail(5, 3, 60, -25), nail(6, 7, -62, 27), nail(6, 8, 56, 26),
    ],
  }
}

// It carries the most, and its whole port side hangs from one nail near the bow.
fn baghlah() -> Hull {
  Hull {
    planks: [
      plank(1, :port_outer, -90, -38),
      plank(2, :port_outer, -38, 38, crates: 3),
      plank(3, :port_outer, 38, 100),
      plank(4, :port_inner, -90, -4, crates: 1),
      plank(5, :port_inner, -4, 100, crates: 1),
      plank(6, :starboard_inner, -90, 10),
      plank(7, :starboard_inner, 10, 100),
      plank(8, :starboard_outer, -90, -30),
      plank(9, :starboard_outer, -30, 42, crates: 2),
      plank(10, :starboard_outer, 42, 100),
    ],
    nails: [
      nail(keel, 5, 52, -6), nail(keel, 6, -64, 6), nail(keel, 6, -8, 6), nail(keel, 7, 28, 6),
      nail(keel, 7, 74, 6), nail(1, 2, -38, -45), nail(2, 3, 38, -44), nail(4, 5, -4, -19),
      nail(5, 3, 72, -22), nail(6, 7, 10, 19), nail(6, 8, -48, 31), nail(8, 9, -30, 45),
      nail(9, 10, 42, 42), nail(4, 1, -58, -29),
    ],
  }
}

fn plank(id: Timber, strake: Strake, aft: i16, fore: i16, crates: u8 = 0) -> Plank {
  Plank { id, strake, aft, fore, crates }
}

fn nail(from: Timber, to: Timber, x: i16, y: i16) -> Nail { Nail { from, to, at: Point { x, y } } }
