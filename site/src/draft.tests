import json
import test_tabs { wait }
import ./helpers/steps { resume, saved_order }
import ./logbook { Logbook, Move }
import ./opponent { Rank }
import ./ship { Side }

with test_tabs

// The orders that a rank finds equally good.
fn favorites(position: Game, rank: Rank) -> List<Order?> {
  List.filled_by(12, seed => choose_order(position, rank, seed))
}

// Whether no two ranks would give the same order.
fn do_ranks_differ(position: Game) -> Bool {
  if Set.of(Rank.all.map(rank => choose_order(position, rank, 0))).size < 3 { return false }
  lists = Rank.all.map(rank => favorites(position, rank))
  lists.all(list => list.all(it => lists.count(other => other.has(it)) == 1))
}

// A race that the computer sails against itself, as far as a turn of this side's that suits.
fn moves_until(side: Side, suits: fn(Game) -> Bool) -> List<Move> {
  for rank in Rank.all {
    var book = Logbook {}, position = Game()
    while not position.is_over() {
      if position.turn() == side and suits(position) { return book.moves }
      book.record(if choose_order(position, rank, 0) is some(it) { :order(it) } else { :pull })
      position = book.replay().game
    }
  }

  panic("no turn suited")
}

test "the rival gives an order of its own rank's, which no other rank would" {
  set_time_limit(120s)
  moves = moves_until(:pearl, do_ranks_differ)
  book = Logbook { rival: each(Rank.all), moves }
  tab = resume(book)
  wait(3s)
  given = saved_order(tab, moves.size)
  expect Rank.all.first_where(rank => favorites(book.replay().game, rank).has(given)) == book.rival
}

test "each rival's button starts a race at that rank" {
  rank = each(Rank.all)
  tab = resume(Logbook { rival: none })
  tab.click("New race")
  tab.click("The {rank.name}")
  expect tab.stored(:local, "logbook") == json.encode(Logbook { rival: rank, has_salvage: true })
}

test "a hint is the admiral's order, whoever the rival is, by the button or the key" {
  set_time_limit(120s)
  (side, rival) = each((Side.saffron, some(Rank.deckhand)), (:saffron, :navigator), (:pearl, none))
  book = Logbook { rival, moves: moves_until(side, do_ranks_differ) }
  tab = resume(book)
  if side == :saffron { tab.click("Hint") } else { tab.press("h") }
  tab.click("Give the order")
  expect favorites(book.replay().game, :admiral).has(saved_order(tab, book.moves.size))
}

// Whether the admiral would pass over the ship that the helm starts with, and turn another.
fn turns_another_ship(position: Game) -> Bool {
  favorites(position, :admiral).all(
    it => it is some(best) and best.ship != position.ready_ships()[0] and best.heading != :ahead
  )
}

test "a hint picks the ship and turns her too" {
  set_time_limit(120s)
  book = Logbook { moves: moves_until(:saffron, turns_another_ship) }
  tab = resume(book)
  tab.click("Hint")
  tab.click("Give the order")
  expect favorites(book.replay().game, :admiral).has(saved_order(tab, book.moves.size))
}
