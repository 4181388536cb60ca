// One ship: whose it is, where it lies and where it could sail.
import ./chain { Nail }
import ./hull { Hull, Loss }
import ./sea { Goal, Heading, Lane, Spot, can_shift, finish, mountain_from, reach }
import ./shipyard { Design, build }
import ./stowage { stowed }
import ./wear { is_remnant }

pub table Side | label: Str {
  saffron      | "Saffron"
  pearl        | "Pearl"
}

pub fn Side.other(self) -> Side {
  if self == :saffron { :pearl } else { :saffron }
}

pub type Place = in_port | at_sea(Spot) | landed | sunk(Spot)

pub data Ship {
  side: Side,
  design: Design,
  hull: Hull,
  place: Place = :in_port,
  heading: Heading = :ahead,
  has_sailed: Bool = false,
  // The crates that she has hauled aboard in this race, and those that she has lost overboard.
  hauled: Int = 0,
  lost: Int = 0,
  // The last nail that the mountain drew from her, unless it has been put back.
  last_drawn: Nail? = none,
}

pub fn launch(side: Side, design: Design) -> Ship {
  claim is_remnant(result.hull, design) by { wear.new_hull_is_remnant(design) }

  Ship { side, design, hull: build(design) }
}

table name_of(side: Side, design: Design) -> Str {
  :saffron | :sambuk  => "Hoopoe"
  :saffron | :dhow    => "Falcon"
  :saffron | :baghlah => "Roc"
  :pearl   | :sambuk  => "Minnow"
  :pearl   | :dhow    => "Dolphin"
  :pearl   | :baghlah => "Whale"
}

pub fn Ship.name(self) -> Text { name_of(@side, @design) }

pub fn Ship.spot(self) -> Spot? {
  if @place is :at_sea(spot) { spot } else { none }
}

pub fn Ship.is_racing(self) -> Bool { @place is :in_port | :at_sea(_) }

pub fn Ship.awaits_order(self) -> Bool {
  claim result == not (@has_sailed or @place is :landed | :sunk(_))

  @is_racing() and not @has_sailed
}

// Whether the ship could get there in one order, on an empty sea.
pub fn Ship.can_reach(self, goal: Goal) -> Bool {
  claim if not @is_racing() { not result }

  // She leaves port by any lane, and can't land without going round the mountain.
  claim if @place == :in_port {
    result == (goal is :spot(to) and to.ray <= reach(to.lane, @heading))
  }

  // At sea she holds her spot or gains a ray, so she never slips sideways or back into shelter.
  claim if @place is :at_sea(from) and goal is :spot(to) {
    result
      == if to.ray <= from.ray {
        to == from
      } else {
        can_shift(from.lane, @heading, to.lane) and to.ray - from.ray <= reach(to.lane, @heading)
      }
  }

  claim if @place is :at_sea(from) and goal == :harbor {
    result == (from.ray + sea.best_reach(from.lane, @heading) > sea.ray_count)
  }

  match (@place, goal) {
    (:in_port, :spot(to)) => to.ray <= reach(to.lane, @heading)
    (:at_sea(from), :spot(to)) => to == from or can_sail(from, @heading, to.lane, to.ray)
    (:at_sea(from), :harbor) => Lane.all.any(lane => can_sail(from, @heading, lane, finish))
    else => false
  }
}

fn can_sail(from: Spot, heading: Heading, lane: Lane, progress: Int) -> Bool {
  can_shift(from.lane, heading, lane) and from.ray < progress <= from.ray + reach(lane, heading)
}

pub fn Ship.sailed_to(self, goal: Goal, heading: Heading) -> Ship {
  match goal {
    :spot(spot) => Ship { ..self, place: :at_sea(spot), heading, has_sailed: true }
    :harbor => Ship { ..self, place: :landed, heading: :ahead, has_sailed: true }
  }
}

// The ship with this many more crates on her spare planks. `Game.haul` says how many she gets.
pub fn Ship.laden_with(self, haul: Int) -> Ship {
  require haul >= 0
  claim if is_remnant(@hull, @design) { is_remnant(result.hull, @design) }
  claim result.can_be_mended() == @can_be_mended()

  laden = stowed(@hull, haul)
  Ship { ..self, hauled: @hauled + laden.crates() - @hull.crates(), hull: laden }
}

// A nail has to join the same two timbers again, so it can't go back if one of them fell with it.
pub fn Ship.can_be_mended(self) -> Bool {
  @last_drawn is some(nail) and @hull.has_timber(nail.from) and @hull.has_timber(nail.to)
}

// The ship with her last nail put back.
pub fn Ship.mended(self) -> Ship {
  require @can_be_mended()
  claim @last_drawn is some(drawn) and result.hull.nails == @hull.nails + [drawn]
  claim result.hull.planks == @hull.planks
  claim if is_remnant(@hull, @design)
      and @last_drawn is some(drawn)
      and build(@design).nails.has(drawn) {
    is_remnant(result.hull, @design)
  } by {
    if @last_drawn is some(drawn) {
      wear.mending_leaves_remnant(@hull, @design, drawn, result.hull)
    }
  }

  nail = @last_drawn else panic("she has lost no nail")
  Ship { ..self, hull: Hull { ..@hull, nails: @hull.nails + [nail] }, last_drawn: none }
}

// What the mountain would take, if the ship were first on its ray in this lane.
pub fn Ship.loss_in(self, lane: Lane) -> Loss {
  require not @hull.nails.is_empty()

  // The race's claims are worded with this function, so this ties them to the hull's.
  claim result == @hull.pulled_toward(mountain_from(lane, @heading))
  claim if is_remnant(@hull, @design) { build(@design).nails.has(result.nail) }
  claim if is_remnant(@hull, @design) { is_remnant(result.left, @design) } by {
    wear.pull_leaves_remnant(@hull, @design, mountain_from(lane, @heading))
  }

  @hull.pulled_toward(mountain_from(lane, @heading))
}
