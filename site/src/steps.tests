// Steps and questions that the page tests share.
import json
import test_tabs { BrowserTab, css, open_tab, wait }
import ./game { Order, ShipId, spot }
import ./logbook { Logbook }
import ./opponent { Rank }
import ./sea { Goal, Heading, Lane, Ray }

pub fn card(name: Str) -> Text { css("li[data-ship={name}] button") }

pub fn turn(tab: BrowserTab, heading: Heading) { tab.click(css("[data-heading={heading.name}]")) }

pub fn sail(tab: BrowserTab, name: Str, goal: Str, heading: Heading = :ahead) {
  tab.click(card(name))
  tab.click(goal)
  if heading != :ahead { turn(tab, heading) }
  tab.click("Give the order")
}

pub fn text_of(tab: BrowserTab, selector: Str) -> Text { tab.texts(css(selector)).join(" | ") }

// Sails each ship as far as it can go, until the race is over.
pub fn dash_to_the_end(tab: BrowserTab) {
  while tab.count(css(".outcome")) == 0 {
    if tab.count(css(".target")) == 0 {
      wait(3s)
    } else {
      tab.click(css(".target:last-of-type"))
      tab.click("Give the order")
    }
  }
}

// Roc sails this course, a spot a round, while the others wait by the port. Then it's her turn.
pub fn roc_after(course: [Goal], heading: Heading = :ahead) -> Logbook {
  var book = Logbook { rival: none }
  loop {
    book.record(:pull)
    now = book.replay().game
    if now.round > course.size and now.may_sail(2) { return book }
    id = now.ready_ships()[0]
    book.record(
      :order(
        if id == 2 {
          Order { ship: id, goal: course[now.round - 1], heading }
        } else {
          Order { ship: id, goal: now.goals(id)[0], heading: :ahead }
        }
      )
    )
  }
}

pub fn inner_lane(rays: [Ray]) -> List<Goal> { rays.map(ray => spot(ray, :inner)) }

// Gives orders such as "Roc 3 inner, Minnow 3 middle half_in", with a pull whenever one is due. One
// that ends in "spare" drives the spare nail.
pub fn after_orders(take book: Logbook, orders: Str) -> Logbook {
  for text in orders.split(',') {
    order = read_order(book, text) else panic("that's no order")
    count = book.moves.size
    book.record(:order(order))
    if book.moves.size == count { panic("the order was refused") }
    book.record(:pull)
  }

  book
}

fn read_order(book: Logbook, text: Str) -> Order? {
  parts = text.words().list().filter(word => word != "spare")
  id = try book.replay().game.ships.find_where(it => it.name() == parts[0])
  goal = if parts[1] == "harbor" {
    Goal.harbor
  } else {
    spot(Ray(try parts[1].to_int()), try Lane.from_name(parts[2]))
  }

  heading = try Heading.from_name(parts.get(3) else "ahead")
  Order { ship: ShipId(id), goal, heading, drives_spare: text.ends_with(" spare") }
}

// It's round 2. Roc, Falcon and Dolphin have each lost a nail, and no plank.
pub fn three_nails_drawn(rival: Rank? = none) -> Logbook {
  after_orders(
    Logbook { rival, has_salvage: true },
    "Roc 3 inner, Minnow 3 middle, Hoopoe 2 middle, Dolphin 2 inner, Falcon 1 inner, Whale 1 middle",
  )
}

// It's round 3, and the middle lane has heaps of 2, 2 and 3 at rays 7, 8 and 9.
pub fn three_heaps() -> Logbook {
  after_orders(
    three_nails_drawn(),
    "Minnow 6 middle, Roc 6 inner, Dolphin 5 inner, Hoopoe 5 middle, Whale 4 middle, Falcon 4 inner",
  )
}

// Every ship holds her spot for this many rounds.
pub fn holding_for(take book: Logbook, rounds: Int) -> Logbook {
  var now = book.replay().game
  for _ in 0..rounds {
    while now.ready_ships().first() is some(id) {
      here = now.ships[id].spot() else panic("she's in port")
      order = Order { ship: id, goal: :spot(here), heading: :ahead }
      if now.give(order) { book.moves.push(:order(order)) }
    }

    if now.pull() { book.moves.push(:pull) }
  }

  book
}

pub fn resume(book: Logbook) -> BrowserTab {
  tab = open_tab("/")
  tab.store(:local, "logbook", json.encode(book))
  tab.reload()
  tab
}

pub fn race_a_friend() -> BrowserTab {
  tab = open_tab("/")
  tab.click("New race")
  tab.click("A friend")
  tab
}

// Hoopoe, Falcon and Dolphin are left first on their rays, with the other three behind them.
pub fn sail_first_round(tab: BrowserTab) {
  sail_all_but_dolphin(tab)
  sail(tab, "Dolphin", "Ray 3, inner lane", :half_in)
}

pub fn sail_all_but_dolphin(tab: BrowserTab) {
  sail(tab, "Hoopoe", "Ray 2, inner lane")
  sail(tab, "Whale", "Ray 2, middle lane, behind Hoopoe")
  sail(tab, "Roc", "Ray 2, outer lane, behind Hoopoe")
  sail(tab, "Minnow", "Ray 3, middle lane")
  sail(tab, "Falcon", "Ray 4, inner lane")
}
