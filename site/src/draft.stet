// The order that a person is putting together, which changes nothing until it's given.
import ./game { Game, Order, ShipId }
import ./opponent { choose_order }
import ./race
import ./sea { Goal, Heading }

// A draft only counts in the position that it was begun in, so it can never outlive its turn.
data Draft {
  position: Game,
  ship: ShipId,
  goal: Goal? = none,
  heading: Heading = :ahead,
  drives_spare: Bool = false,
}

var latest: Draft? = none

live current = if @latest?.position == race.game and race.awaits_person { @latest } else { fresh() }

// This is none unless it's a person's turn.
pub live ship_id = @current?.ship
pub live goal: Goal? = @current?.goal
pub live heading = @current?.heading else Heading.ahead
pub live drives_spare = @current?.drives_spare else false

pub live may_drive_spare =
  @ship_id is some(id) and @goal is some(picked) and race.game.may_drive_spare(id, picked)

pub live spare_nail_refusal = if @ship_id is some(id) {
  race.game.spare_nail_refusal(id)
} else {
  none
}

pub live goals: List<Goal> = if @ship_id is some(id) { race.game.goals(id) } else { [] }

// The race as it would stand if the order were given.
pub live preview = with_order(race.game, order())

// Otherwise an old draft would come back with its position, after Undo or in a new race.
task forget {
  restart on race.book

  if @latest?.position != race.game { @latest = none }
}

fn fresh() -> Draft? {
  if not race.awaits_person { return none }
  Draft { position: race.game, ship: try race.game.ready_ships().first() }
}

fn order() -> Order? {
  Order { ship: try @ship_id, goal: try @goal, heading: @heading, drives_spare: @drives_spare }
}

fn with_order(take position: Game, given: Order?) -> Game {
  if given is some(it) { _ = position.give(it) }
  position
}

pub fn pick_ship(id: ShipId) {
  if @ship_id != id and race.game.may_sail(id) { @latest = Draft { position: race.game, ship: id } }
}

pub fn pick_goal(picked: Goal) {
  keeps_spare_on = @drives_spare and picked != :harbor
  @latest = Draft { ..(@current else return), goal: picked, drives_spare: keeps_spare_on }
}

pub fn pick_heading(picked: Heading) {
  @latest = Draft { ..(@current else return), heading: picked }
}

pub fn switch_spare(is_on: Bool) {
  @latest = Draft { ..(@current else return), drives_spare: is_on and @may_drive_spare }
}

pub fn step_ship() {
  pick_ship(neighbor(race.game.ready_ships(), @ship_id else return, 1))
}

pub fn step_goal(step: Int) {
  if not @goals.is_empty() { pick_goal(neighbor(@goals, @goal, step)) }
}

pub fn step_heading(step: Int) {
  if @goal is some(:spot(_)) {
    pick_heading(Heading.all.get(Int(@heading) + step) else return)
  }
}

// Goes round from either end of the list to the other.
fn neighbor<T: Equal + Copy>(items: [T], item: T?, step: Int) -> T {
  from = items.find_where(it => item == it) else if step > 0 { -1 } else { 0 }
  items[(from + step).floor_mod(items.size)]
}

// Sets the helm as the admiral would.
pub fn suggest() {
  claim before choose_order(_, rank, _) { rank == :admiral }

  if not race.awaits_person { return }
  best = choose_order(race.game, :admiral, 0) else return
  @latest = Draft { position: race.game, ship: best.ship, goal: best.goal, heading: best.heading }
}

pub fn drop() { @latest = none }

pub fn give() { race.play(:order(order() else return)) }
