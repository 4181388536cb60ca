import json
import test_tabs { BrowserTab, open_tab }
import ./account { account_of }
import ./chain { Nail }
import ./game { ShipId }
import ./helpers/positions { filled, heaps, spot }
import ./helpers/races {
  after_orders, holding_for, picked_order, saved_race, three_heaps, three_nails_drawn,
  two_heaps_hauled, whole_race,
}
import ./opponent { choose_order }
import ./sea { Goal, all_spots }
import ./words { log_line }

// A step is an order that's allowed, a pull whether it's due or not, or any order at all.
type Step = sail(u8) | pull | forge(Order)

fn move_for(race: Game, step: Step) -> Move {
  match step {
    :sail(pick) if race.turn() is not none => :order(picked_order(race, pick))
    :forge(order) => :order(order)
    else => :pull
  }
}

test "a move that's refused isn't recorded, and counts for nothing if it's forged" (
  steps: List<Step>,
) {
  set_time_limit(120s)
  var kept = Logbook {}, forged = Logbook {}, race = Game(), accepted = List<Move>()
  for step in steps {
    move = move_for(race, step)
    is_accepted = if move is :order(order) { race.give(order) } else { race.pull() }
    if is_accepted { accepted.push(move) }
    kept.record(move)
    forged.moves.push(move)
  }

  expect kept.moves == accepted and kept.replay().game == race
  expect forged.replay() == kept.replay()
  expect json.try_decode<Logbook>(json.encode(kept)) == kept
}

type FewSteps = List<Step> where it.size <= 12

// What the page shows once it has read this race, and then after Undo.
fn screens(tab: BrowserTab, book: Logbook) -> (Text, Text) {
  tab.store(:local, "logbook", json.encode(book))
  opened = tab.screen()
  tab.press("u")
  (opened, tab.screen())
}

test "the page treats a saved race just as it would without its refused moves" (
  tried: FewSteps,
  rival: Rank?,
) with test_tabs {
  set_time_limit(120s)
  var kept = Logbook { rival }, forged = Logbook { rival }
  for step in tried {
    move = move_for(kept.replay().game, step)
    kept.record(move)
    forged.moves.push(move)
  }

  tab = open_tab("/")
  expect screens(tab, forged) == screens(tab, kept)
}

test "the log accounts for all that each ship has lost, at one nail a ray a round" (
  picks: List<u8>,
) {
  replay = whole_race(picks, none).replay()
  expect Set.of(replay.strikes().map(it => (it.round, it.ship.spot()?.ray))).size
    == replay.strikes().size
  for id, launched in Game().ships {
    var left = copy launched.hull
    var drawn = List<Nail>()
    for entry in replay.entries {
      if entry is :strike(strike) and strike.ship.name() == launched.name() {
        expect strike.ship.hull == left and left.nails.has(strike.loss.nail)
        left = copy strike.loss.left
        expect not left.nails.has(strike.loss.nail)
        drawn.push(strike.loss.nail)
      } else if entry is :spare_nail(_, mended) and mended.name() == launched.name() {
        left.nails.push(drawn.pop() else panic("she had lost no nail"))
      }
    }

    expect replay.game.ships[id].hull == left
  }
}

test "each Undo goes back by just one of a person's turns" (picks: List<u8>, rival: Rank?) {
  var book = whole_race(picks, rival), replay = Logbook { rival }.replay(), turns = List<Int>()
  for count, move in book.moves {
    if replay.game.turn() == :saffron or (replay.game.turn() == :pearl and rival is none) {
      turns.push(count)
    }

    _ = replay.play(move)
  }

  moves = copy book.moves
  for count in turns.reversed() {
    book.undo()
    expect book == Logbook { rival, moves: moves[..count] }
  }
}

test "a race that an earlier page saved replays to the same hulls and score" {
  book = saved_race()
  race = book.replay().game
  expect book.moves.size == 47 and (race.landed(:saffron), race.landed(:pearl)) == (14, 3)
  expect race.ships.map(it => Int(it.hull.nails.size)) == [7, 6, 11, 5, 4, 5]
  expect race.ships.map(it => it.hull.planks.map(plank => "{plank.id}").join(" "))
    == ["2 3 4 5 6 7", "1 2 4 6 7", "2 3 4 5 6 7 8 9 10", "2 4 5 6 7", "2 5 6 8", "2 3 5 6 7"]
}

test "the same moves leave heaps with salvage, and none in a save from before it" {
  race = three_heaps().replay().game
  expect heaps(race) == "2 at 7 middle, 2 at 8 middle, 3 at 9 middle"
  expect read_logbook(json.encode(three_heaps())) == three_heaps()

  earlier = read_logbook(`{"rival":null,"moves":` + json.encode(three_heaps().moves) + "}")
    else panic("it can't be read")
  expect earlier.replay().game.ships == race.ships and heaps(earlier.replay().game) == ""
}

test "Minnow and Dolphin haul two of the heaps, and the one that they pass drifts on" {
  book = after_orders(three_heaps(), "Roc 10 inner, Minnow 9 middle")
  expect filled(book.replay().game.ships[3].hull, :sambuk) == [4, 5, 6]
  race = two_heaps_hauled().replay().game
  expect race.ships.map(it => it.hauled) == [0, 0, 0, 3, 2, 0]
  expect heaps(race) == "2 at 10 outer" and Side.all.map(side => race.at_stake(side)) == [10, 18]
}

test "heaps that nobody hauls drift along the outer lane" {
  (rounds, rays) = each((1, [10, 11, 12]), (3, [16, 17, 18]))
  expect heaps(holding_for(three_heaps(), rounds).replay().game)
    .ends_with("2 at {rays[0]} outer, 2 at {rays[1]} outer, 3 at {rays[2]} outer")
}

test "without salvage, crates that sink aren't logged as swept away" {
  replay = saved_race().replay()
  expect replay.game.gone > 0 and replay.entries.all(entry => entry is :strike(_))
}

test "an order to a heap isn't logged as a haul if it's refused" {
  var book = three_heaps()
  book.moves.push(:order(Order { ship: 3, goal: spot(9, :middle), heading: :ahead }))
  expect book.replay() == three_heaps().replay()
}

test "each side's account agrees with the log, and every crate that fell is accounted for" {
  set_time_limit(120s)
  seed = each(0..20)
  var replay = three_heaps().replay()
  while choose_order(replay.game, :deckhand, seed) is some(order) {
    expect replay.play(:order(order))
    _ = replay.play(:pull)
  }

  var unaccounted = 0
  for side in Side.all {
    tally = account_of(replay.game, side)
    expect tally.hauled
      == replay.entries.sum(it => if it is :haul(_, ship, crates) and ship.side == side {
        crates
      } else {
        0
      })

    expect tally.lost
      == replay.strikes().filter(it => it.ship.side == side).sum(it => it.loss.crates())
    unaccounted += tally.lost - tally.hauled
  }

  swept = replay.entries.sum(it => if it is :sweep(_, crates) { crates } else { 0 })
  expect unaccounted == swept + all_spots.sum(it => replay.game.heap(it))
}

fn nails(book: Logbook) -> List<Int> { book.replay().game.ships.map(it => Int(it.hull.nails.size)) }

fn sides_with_spare_nail(book: Logbook) -> List<Side> {
  Side.all.filter(side => book.replay().game.has_spare_nail(side))
}

test "the spare nail saves Roc's crates, and the mountain draws it again" {
  book = after_orders(
    three_nails_drawn(),
    "Minnow 6 middle, Roc 6 inner spare, Dolphin 5 inner, Hoopoe 5 middle, Whale 4 middle, Falcon 4 inner",
  )
  replay = book.replay()
  expect nails(book)[2] == 13 and replay.game.ships[2].hull.crates() == 7
  expect heaps(replay.game) == "2 at 7 middle, 2 at 8 middle" and replay.strikes().size == 6
  expect sides_with_spare_nail(book) == [:pearl] and read_logbook(json.encode(book)) == book
}

test "a sheltered ship keeps the nail that she has put back, with salvage or without" {
  book = after_orders(
    Logbook { ..three_nails_drawn(), has_salvage: each(true, false) },
    "Minnow 6 inner, Roc 5 inner, Dolphin 5 middle spare, Hoopoe 4 middle, Whale 3 inner, Falcon 4 inner",
  )
  expect book.replay().game.round == 3
    and nails(book)[4] == 11
    and sides_with_spare_nail(book) == [:saffron]
}

test "the spare nail is logged before the same order's haul" {
  // Dolphin's two crates drift to ray 8, and Roc, who is sheltered, keeps her planks.
  book = after_orders(
    three_nails_drawn(),
    "Dolphin 5 inner, Roc 5 middle, Minnow 3 middle, Hoopoe 2 middle, Whale 1 middle, "
      + "Falcon 1 inner, Roc 8 middle spare",
  )
  expect book.replay().entries.map(log_line).reversed()[..2]
    == ["Round 3: Roc hauled 2 crates aboard.", "Round 3: Roc drove the spare nail."]
}

// The saved text of a race, with an order added by hand that drives the spare nail.
fn edited(book: Logbook, ship: ShipId, goal: Goal) -> Text {
  order = Order { ship, goal, heading: :ahead, drives_spare: true }
  json.encode(Logbook { ..book, moves: book.moves + [Move.order(order)] })
}

test "a save that has Pearl drive a spare nail puts it back only if she's a friend" {
  book = three_nails_drawn(rival: each(none, some(Rank.deckhand), :navigator, :admiral))
  read = read_logbook(edited(book, 4, spot(5, :inner))) else panic("it can't be read")
  expect if book.rival is none { nails(read)[4] == 11 } else { read == book }
  expect sides_with_spare_nail(read) == [:saffron]
}

test "a save that has a side drive a second spare nail puts none back" {
  book = after_orders(three_nails_drawn(), "Minnow 6 middle, Roc 6 inner spare, Dolphin 5 inner")
  expect book.replay().game.allows(1, spot(4, :inner))
  expect read_logbook(edited(book, 1, spot(4, :inner))) == book
}

test "a race that was saved before there were spare nails has them in hand" {
  expect sides_with_spare_nail(saved_race()) == [:saffron]
  expect sides_with_spare_nail(Logbook { ..saved_race(), rival: none }) == [:saffron, :pearl]
}
