import ./chain { keel }

const to_port = Point { x: 0, y: -500 }
const ahead = Point { x: 500, y: 0 }

fn plank(id: Timber, crates: u8) -> Plank {
  Plank { id, strake: :port_inner, aft: 0, fore: 10, crates }
}

fn nail(from: Timber, to: Timber, x: i16, y: i16) -> Nail { Nail { from, to, at: Point { x, y } } }

// The keel and three planks are nailed in a ring.
fn ring() -> Hull {
  Hull {
    planks: [plank(1, 0), plank(2, 2), plank(3, 1)],
    nails: [nail(2, 3, 20, -20), nail(2, 1, 0, -40), nail(keel, 1, -50, 0), nail(3, keel, 50, 0)],
  }
}

test "the side that faces the mountain decides which nail goes" {
  expect ring().pulled_toward(to_port).nail == nail(2, 1, 0, -40)
  expect ring().pulled_toward(ahead).nail == nail(3, keel, 50, 0)
}

test "a plank stays while a chain holds it, however far round that goes" {
  loss = ring().pulled_toward(ahead)
  expect loss.fallen.is_empty()
  expect loss.left.nails.size == 3 and loss.left.crates() == 3
}

test "planks that are nailed only to each other fall together, with their crates" {
  loss = ring().pulled_toward(ahead).left.pulled_toward(to_port)
  expect loss.fallen.map(it => it.id) == [2, 3]
  expect loss.crates() == 3
  expect loss.left == Hull { planks: [plank(1, 0)], nails: [nail(keel, 1, -50, 0)] }
}

test "only one of two nails that are equally near is drawn" {
  hull = Hull { planks: [plank(1, 1)], nails: [nail(keel, 1, -9, 0), nail(keel, 1, 9, 0)] }
  expect hull.pulled_toward(to_port).left == Hull { ..hull, nails: [nail(keel, 1, 9, 0)] }
}
