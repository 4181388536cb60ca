// Races that tests share, as logbooks in which each move has gone through the rules.
import ../game { Game, Order, ShipId }
import ../logbook { Logbook, Move, read_logbook }
import ../opponent { Rank }
import ../sea { Goal, Heading, Lane, Ray }
import ./positions { spot }

// Gives orders such as "Roc 3 inner, Minnow 3 middle half_in", with a pull whenever one is due. One
// that ends in "spare" drives the spare nail.
pub fn after_orders(take book: Logbook, orders: Str) -> Logbook {
  for text in orders.split(',') {
    order = read_order(book, text) else panic("that's no order")
    count = book.moves.size
    book.record(:order(order))
    if book.moves.size == count { panic("the order was refused") }
    book.record(:pull)
  }

  book
}

fn read_order(book: Logbook, text: Str) -> Order? {
  parts = text.words().list().filter(word => word != "spare")
  id = try book.replay().game.ships.find_where(it => it.name() == parts[0])
  goal = if parts[1] == "harbor" {
    Goal.harbor
  } else {
    spot(Ray(try parts[1].to_int()), try Lane.from_name(parts[2]))
  }

  heading = try Heading.from_name(parts.get(3) else "ahead")
  Order { ship: ShipId(id), goal, heading, drives_spare: text.ends_with(" spare") }
}

// A race with a friend and without salvage, from the orders of each round.
pub fn friends_after(rounds: [Str]) -> Logbook {
  after_orders(Logbook { rival: none }, rounds.join(", "))
}

// Every ship holds her spot for this many rounds.
pub fn holding_for(take book: Logbook, rounds: Int) -> Logbook {
  var now = book.replay().game
  for _ in 0..rounds {
    while now.ready_ships().first() is some(id) {
      here = now.ships[id].spot() else panic("she's in port")
      order = Order { ship: id, goal: :spot(here), heading: :ahead }
      if now.give(order) { book.moves.push(:order(order)) }
    }

    if now.pull() { book.moves.push(:pull) }
  }

  book
}

// Roc sails this course, a spot a round, while the others wait by the port. Then it's her turn.
pub fn roc_after(course: [Goal], heading: Heading = :ahead) -> Logbook {
  var book = Logbook { rival: none }
  loop {
    book.record(:pull)
    now = book.replay().game
    if now.round > course.size and now.may_sail(2) { return book }
    id = now.ready_ships()[0]
    book.record(
      :order(
        if id == 2 {
          Order { ship: id, goal: course[now.round - 1], heading }
        } else {
          Order { ship: id, goal: now.goals(id)[0], heading: :ahead }
        }
      )
    )
  }
}

pub fn inner_lane(rays: [Ray]) -> List<Goal> { rays.map(ray => spot(ray, :inner)) }

// One of the orders that the race allows. Any number picks one, so tests can generate them.
pub fn picked_order(race: Game, pick: u8) -> Order {
  ready = race.ready_ships()
  id = ready[pick % ready.size]
  goals = race.goals(id)
  goal = goals[pick % goals.size]
  drives_spare = pick % 7 > 3 and race.may_drive_spare(id, goal)
  Order { ship: id, goal, heading: Heading.all[pick % 5], drives_spare }
}

pub fn whole_race(picks: [u8], rival: Rank?) -> Logbook {
  var book = Logbook { rival }, race = book.replay().game
  while not race.is_over() {
    if race.pull() {
      book.moves.push(:pull)
    } else {
      order = picked_order(race, picks.get(book.moves.size) else 0)
      if not race.give(order) { panic("the order was refused") }
      book.moves.push(:order(order))
    }
  }

  book
}

// It's round 2. Roc, Falcon and Dolphin have each lost a nail, and no plank.
pub fn three_nails_drawn(rival: Rank? = none) -> Logbook {
  after_orders(
    Logbook { rival, has_salvage: true },
    "Roc 3 inner, Minnow 3 middle, Hoopoe 2 middle, Dolphin 2 inner, Falcon 1 inner, Whale 1 middle",
  )
}

// It's round 3, and the middle lane has heaps of 2, 2 and 3 at rays 7, 8 and 9.
pub fn three_heaps() -> Logbook {
  after_orders(
    three_nails_drawn(),
    "Minnow 6 middle, Roc 6 inner, Dolphin 5 inner, Hoopoe 5 middle, Whale 4 middle, Falcon 4 inner",
  )
}

// It's round 4. Minnow has hauled the heap of 3, and Dolphin one of 2.
pub fn two_heaps_hauled() -> Logbook {
  after_orders(
    three_heaps(),
    "Roc 10 inner, Minnow 9 middle, Hoopoe 9 inner, Dolphin 8 middle, Falcon 8 inner, Whale 7 inner",
  )
}

// It's halfway through round 5. Roc, Minnow and Hoopoe have sailed, and can each land next.
pub fn three_ships_nearly_home() -> Logbook {
  after_orders(
    two_heaps_hauled(),
    "Minnow 12 middle, Roc 14 inner, Dolphin 11 middle, Hoopoe 13 inner, Whale 11 inner, "
      + "Falcon 12 inner, Roc 18 inner, Minnow 15 middle, Hoopoe 17 inner",
  )
}

// Round 6 is about to open, and Whale could land 7 crates from ray 15 middle.
pub fn whale_at_the_harbor_mouth() -> Logbook {
  friends_after([
    "Hoopoe 4 inner, Minnow 3 inner, Falcon 3 middle, Dolphin 2 middle, Roc 2 inner, Whale 2 outer",
    "Minnow 6 middle, Falcon 7 inner half_in, Dolphin 6 inner half_in, Hoopoe 8 inner half_out, Whale 5 middle, Roc 5 inner half_out",
    "Falcon 10 inner half_in, Whale 9 inner, Hoopoe 11 inner half_out, Minnow 9 middle, Roc 8 inner half_out, Dolphin 7 inner half_in",
    "Whale 13 inner half_out, Hoopoe 12 middle, Minnow 12 inner half_out, Roc 11 inner hard_in, Dolphin 9 inner half_in, Falcon 10 inner half_in",
    "Hoopoe 16 inner half_out, Whale 15 middle, Falcon 13 inner half_in, Minnow 15 inner half_out, Roc 12 inner, Dolphin 11 inner",
  ])
}

// This was sailed against a deckhand that didn't mind the tide.
const saved_text: [u8] = embed "../golden/saved_race.json"

pub fn saved_race() -> Logbook {
  read_logbook(saved_text.utf8_lossy()) else panic("it can't be read")
}
