// The sea round the mountain: its rays and lanes, and how far a ship can sail in one order.
import json { Json }
import ./chain { Point }

pub const ray_count = 18

// Progress is counted in rays, so a ship leaves the harbor at 0 and is back at this number.
pub const finish = ray_count + 1

pub type Ray = Int where 1 <= it <= ray_count

// A lane's speed is in rays a round. Its radius is in the units of a hull's drawing.
pub table Lane | speed: Int | radius: Int {
  inner        | 4          | 660
  middle       | 3          | 865
  outer        | 2          | 1070
}

// A turn is an eighth of a circle, and a negative one is toward the mountain, which ships keep to
// port. `forward` and `to_port` give the mountain's direction from the ship, in thousandths.
pub table Heading | turns: Int | forward: Int | to_port: Int | label: Str | exposes: Str {
  hard_in         | -2         | 1000         | 0            | "Hard in"  | "bow"
  half_in         | -1         | 707          | 707          | "Half in"  | "port bow"
  ahead           | 0          | 0            | 1000         | "Ahead"    | "port side"
  half_out        | 1          | -707         | 707          | "Half out" | "port quarter"
  hard_out        | 2          | -1000        | 0            | "Hard out" | "stern"
}

pub fn Heading.degrees(self) -> F64 { F64(@turns) * 45.0 }

pub data Spot { ray: Ray, lane: Lane }

// Where an order sends a ship.
pub type Goal = spot(Spot) | harbor

pub Lane is Json
pub Heading is Json
pub Spot is Json
pub Goal is Json

// Where the mountain's middle is, in the drawing of a hull that lies this way.
pub fn mountain_from(lane: Lane, heading: Heading) -> Point {
  // It's as far off as the lane says, but for rounding, and on the side that the helm names.
  claim (lane.radius - 2).pow(2) <= result.x * result.x + result.y * result.y <= lane.radius.pow(2)
  claim match heading {
    :hard_in => result.y == 0 and result.x > 0
    :half_in => result.y < 0 and result.x == -result.y
    :ahead => result.y < 0 and result.x == 0
    :half_out => result.y < 0 and result.x == result.y
    :hard_out => result.y == 0 and result.x < 0
  }

  Point {
    x: i16(lane.radius * heading.forward / 1000),
    y: i16(-lane.radius * heading.to_port / 1000),
  }
}

// How many rays a ship that lies this way can gain, if it ends in this lane.
pub fn reach(lane: Lane, heading: Heading) -> Int {
  // These are the numbers that the page's rules give.
  spec full = match lane {
    :inner => 4
    :middle => 3
    :outer => 2
  }

  claim match heading {
    :ahead => result == full
    :half_in | :half_out => result == full - 1
    :hard_in | :hard_out => result == max(1, full - 2)
  }

  // No turn is free, and none stops a ship dead.
  claim result >= 1 and (heading == :ahead or result < lane.speed)

  max(1, lane.speed - heading.turns.abs())
}

// A ship can shift by one lane, but not against the way that its bow points.
pub fn can_shift(from: Lane, heading: Heading, to: Lane) -> Bool {
  claim result == match (from, to) {
    (:outer, :middle) | (:middle, :inner) => heading is :ahead | :half_in | :hard_in
    (:inner, :middle) | (:middle, :outer) => heading is :ahead | :half_out | :hard_out
    else => from == to
  }

  shift = Int(to) - Int(from)
  shift.abs() <= 1 and shift * heading.turns >= 0
}

fn fastest_lane(from: Lane, heading: Heading) -> Lane {
  Lane.all.first_where(lane => can_shift(from, heading, lane)) else from
}

// The most rays that a ship which lies this way can gain with its next order.
pub fn best_reach(from: Lane, heading: Heading) -> Int {
  claim any lane: Lane {
    can_shift(from, heading, lane) and result == reach(lane, heading)
  }

  claim every lane: Lane {
    if can_shift(from, heading, lane) { result >= reach(lane, heading) }
  }

  reach(fastest_lane(from, heading), heading)
}

// The fewest orders that would bring a ship home, if nothing were in its way.
pub fn orders_to_harbor(from: Spot, heading: Heading) -> Int {
  ray = Ray.of(from.ray + best_reach(from.lane, heading)) else return 1
  1 + orders_to_harbor(Spot { ray, lane: fastest_lane(from.lane, heading) }, :ahead)
}

// Every spot in the order of the race, and then the harbor.
pub const all_goals: List<Goal> = list_goals()

pub const all_spots: List<Spot> =
  all_goals.filter_map(goal => if goal is :spot(spot) { some(spot) } else { none })

fn list_goals() -> List<Goal> {
  var goals = List<Goal>()
  for ray in 1..=ray_count {
    for lane in Lane.all { goals.push(:spot(Spot { ray, lane })) }
  }

  goals.push(:harbor)
  goals
}

expect mountain_from(:inner, :ahead) == Point { x: 0, y: -660 }
expect mountain_from(:outer, :hard_out) == Point { x: -1070, y: 0 }
expect Heading.all.map(heading => reach(:inner, heading)) == [2, 3, 4, 3, 2]
expect Heading.all.map(heading => reach(:outer, heading)) == [1, 1, 2, 1, 1]
expect Lane.all.map(lane => can_shift(:middle, :half_in, lane)) == [true, true, false]
expect Lane.all.map(lane => can_shift(:outer, :ahead, lane)) == [false, true, true]
expect all_goals.size == 55
