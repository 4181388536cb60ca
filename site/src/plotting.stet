// Where things go on the chart. The mountain is at the origin, the harbor is straight below it, and
// the race runs counterclockwise.
import ./sea { Spot, ray_count }
import ./ship { Ship }

// The harbor is two rays wide, with a column of berths for each side.
pub const degrees_per_ray = 360.0 / F64(ray_count + 2)

pub const shore_radius = 500.0
pub const rim_radius = 1185.0

// At the inner lane a ray is narrower than a ship is long, so the berths begin further out.
const berth_radii = [772.0, 939.0, 1106.0]

// This is where SVG's `rotate(angle) translate(0 radius)` leads.
pub data Position { angle: F64, radius: F64 }

pub fn Position.x(self) -> F64 { (-@radius * @angle.to_radians().sin()).round_to(1) }

pub fn Position.y(self) -> F64 { (@radius * @angle.to_radians().cos()).round_to(1) }

fn Position.pair(self) -> Text { "{@x()} {@y()}" }

pub fn angle_of(progress: Int) -> F64 { -(F64(progress) + 0.5) * degrees_per_ray }

pub fn plot_spot(spot: Spot) -> Position {
  Position { angle: angle_of(spot.ray), radius: F64(spot.lane.radius) }
}

// A ship comes home to its own berth, a whole turn later, so that it's never seen to sail backward.
pub fn plot_ship(ship: Ship) -> Position {
  angle = angle_of(if ship.side == :saffron { 0 } else { -1 })
  radius = berth_radii[Int(ship.design)]
  match ship.place {
    :at_sea(spot) | :sunk(spot) => plot_spot(spot)
    :in_port => Position { angle, radius }
    :landed => Position { angle: angle - 360.0, radius }
  }
}

// A heap's count goes off the starboard quarter of a ship that lies at its spot.
pub fn plot_count(spot: Spot) -> Position {
  at = plot_spot(spot)
  Position { angle: at.angle + (88.0 / at.radius).to_degrees(), radius: at.radius + 84.0 }
}

// The path of a heap's drift, which stops short of both spots. In one lane it bows toward the
// mountain, or the paths of neighboring heaps would run into one.
pub fn drift_path(from: Spot, to: Spot) -> Text {
  (start, end) = (plot_spot(from), plot_spot(to))
  bow = if from.lane == to.lane { 360.0 } else { 0.0 }
  points = List.filled_by(17, step => {
    share = 0.08 + 0.05 * F64(step)
    angle = start.angle + share * (end.angle - start.angle)
    radius = start.radius + share * (end.radius - start.radius - bow * (1.0 - share))
    Position { angle, radius }.pair()
  })

  "M{points.join("L")}"
}

// A heap that's about to be swept away is shown leaving by the rim.
pub fn swept_to(from: Spot) -> Position {
  Position { angle: angle_of(from.ray) - 0.36 * degrees_per_ray, radius: rim_radius - 30.0 }
}

// The path of a slice of the sea that points straight down, and is this many rays wide.
pub fn wedge(rays: F64, near: F64, far: F64) -> Text {
  angle = rays * degrees_per_ray / 2.0
  (a, b) = (Position { angle, radius: near }, Position { angle: -angle, radius: near })
  (c, d) = (Position { angle: -angle, radius: far }, Position { angle, radius: far })
  "M{a.pair()}A{near} {near} 0 0 0 {b.pair()}L{c.pair()}A{far} {far} 0 0 1 {d.pair()}Z"
}
