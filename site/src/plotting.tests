import ./chain { Point }
import ./sea { Heading }
import ./ship { launch }
import ./shipyard { Design }

fn distance_as_drawn(ship: Ship, point: Point) -> F64 {
  turn = ship.heading.degrees().to_radians()
  (x, y) = (F64(point.x), F64(point.y))
  (x * turn.cos() - y * turn.sin()).hypot(plot_ship(ship).radius + x * turn.sin() + y * turn.cos())
}

test "down to the last one, the nail that goes is the one that's drawn nearest to the mountain" {
  lane = each(Lane.all)
  var ship =
    launch(:saffron, each(Design.all)).sailed_to(:spot(Spot { ray: 5, lane }), each(Heading.all))
  while not ship.hull.nails.is_empty() {
    loss = ship.loss_in(lane)
    expect ship.hull.nails.min_by(nail => distance_as_drawn(ship, nail.at)) == loss.nail
    ship.hull = loss.left
  }
}

test "the race passes to the right of the mountain first" {
  at = plot_spot(Spot { ray: 2, lane: :inner })
  expect (at.x(), at.y()) == (466.7, 466.7)
}
