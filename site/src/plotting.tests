import ./chain { Point }
import ./sea { Heading, Lane, all_spots }
import ./ship { Side, launch }
import ./shipyard { Design }

fn distance_as_drawn(ship: Ship, point: Point) -> F64 {
  turn = ship.heading.degrees().to_radians()
  (x, y) = (F64(point.x), F64(point.y))
  (x * turn.cos() - y * turn.sin()).hypot(plot_ship(ship).radius + x * turn.sin() + y * turn.cos())
}

test "down to the last one, the nail that goes is the one that's drawn nearest to the mountain" {
  lane = each(Lane.all)
  var ship =
    launch(:saffron, each(Design.all)).sailed_to(:spot(Spot { ray: 5, lane }), each(Heading.all))
  while not ship.hull.nails.is_empty() {
    loss = ship.loss_in(lane)
    expect ship.hull.nails.min_by(nail => distance_as_drawn(ship, nail.at)) == loss.nail
    ship.hull = loss.left
  }
}

test "the race passes to the right of the mountain first" {
  at = plot_spot(Spot { ray: 2, lane: :inner })
  expect (at.x(), at.y()) == (466.7, 466.7)
}

// An oval in a ship's own drawing: its middle, and then half of its length and of its width.
type Oval = (F64, F64, F64, F64)

// As the chart draws them: the shadow that surrounds her hull, its glow when she's picked, and her
// pennant.
const shadow: Oval = (0.0, 0.0, 112.0, 66.0)
const glow: Oval = (0.0, 0.0, 129.0, 89.0)
const pennant: Oval = (78.0, 66.0, 27.0, 27.0)

fn turned(x: F64, y: F64, degrees: F64) -> (F64, F64) {
  turn = degrees.to_radians()
  (x * turn.cos() - y * turn.sin(), x * turn.sin() + y * turn.cos())
}

// Whether the edge of one ship's oval enters another ship's.
fn touches(a: Ship, edge: Oval, b: Ship, area: Oval) -> Bool {
  (from, to) = (plot_ship(a), plot_ship(b))
  for degrees in 0..360 by 3 {
    (across, down) = turned(1.0, 0.0, F64(degrees))
    out = turned(edge.0 + edge.2 * across, edge.1 + edge.3 * down, from.angle + a.heading.degrees())
    (x, y) =
      turned(from.x() + out.0 - to.x(), from.y() + out.1 - to.y(), -to.angle - b.heading.degrees())
    if ((x - area.0) / area.2).hypot((y - area.1) / area.3) <= 1.0 { return true }
  }

  false
}

test "a ship in the harbor touches no other there, nor one on the rays beside it" {
  fleets = Side.all.flat_map(side => Design.all.map(design => launch(side, design)))
  berthed = Ship { ..each(fleets), place: each(:in_port, :landed) }
  var others = fleets.filter(it => it.name() != berthed.name())
  for beside in all_spots.filter(it => it.ray == 1 or it.ray == 18) {
    others.append(Heading.all.map(heading => fleets[0].sailed_to(:spot(beside), heading)))
  }

  for other in others {
    for (mine, theirs) in [(glow, shadow), (glow, pennant), (pennant, pennant)] {
      expect not touches(berthed, mine, other, theirs) and not touches(other, mine, berthed, theirs)
    }
  }
}
