// A race as the list of its moves, from which everything else is worked out.
import json { Json }
import ./game { Game, Order, side_of }
import ./hull { Loss }
import ./opponent { Rank }
import ./ship { Ship, Side }

pub type Move = order(Order) | pull
pub Move is Json

// `rival` is the computer's rank, and none if two people share the screen. A race that was saved
// before there was salvage doesn't mention it, so `has_salvage` has to default to false.
pub data Logbook { rival: Rank? = :navigator, moves: List<Move> = [], has_salvage: Bool = false }
pub Logbook is Json

// One nail that the mountain drew, with the ship as it was just before.
pub data Strike { round: Int, ship: Ship, loss: Loss }

// A line of the log.
pub type Entry =
  | strike(Strike)
  | spare_nail(round: Int, ship: Ship)
  | haul(round: Int, ship: Ship, crates: Int)
  | sweep(round: Int, crates: Int)

pub data Replay { game: Game, entries: List<Entry> }

pub fn Replay.strikes(self) -> List<Strike> {
  @entries.filter_map(entry => if entry is :strike(strike) { some(strike) } else { none })
}

pub fn Logbook.is_person(self, side: Side) -> Bool { side == :saffron or @rival is none }

fn Logbook.is_by_person(self, move: Move) -> Bool {
  move is :order(order) and @is_person(side_of(order.ship))
}

pub fn Logbook.last_persons_order(self) -> Order? {
  if @moves.last_where(move => @is_by_person(move)) is some(:order(order)) { order } else { none }
}

// Takes back the last order that a person gave, and all that came of it.
pub fn Logbook.undo(edit self) {
  @moves.truncate(@moves.find_last_where(move => @is_by_person(move)) else return)
}

spec fn spare_nails_driven(entries: [Entry], side: Side) -> Int {
  entries.count(entry => entry is :spare_nail(_, ship) and ship.side == side)
}

// A side's spare nails, whether they're in hand or have been driven.
spec fn spare_nails_of(replay: Replay, side: Side) -> Int {
  spare_nails_driven(replay.entries, side) + if replay.game.has_spare_nail(side) { 1 } else { 0 }
}

pub fn Logbook.replay(self) -> Replay {
  // Whatever the moves are, a person's fleet has one spare nail in all, and the computer's has
  // none.
  claim spare_nails_of(result, :saffron) == 1
  claim spare_nails_of(result, :pearl) == if @rival is none { 1 } else { 0 }

  start = Game(has_salvage: @has_salvage, has_friend: @is_person(:pearl))
  var replay = Replay { game: start, entries: [] }
  for move in @moves { _ = replay.play(move) }
  replay
}

// A move that the rules don't allow is left out.
pub fn Logbook.record(edit self, move: Move) {
  var replay = @replay()
  if replay.play(move) { @moves.push(move) }
}

// A saved race may have been edited, so only the moves that the rules allow are kept.
pub fn read_logbook(text: Str) -> Logbook? {
  saved = try json.try_decode<Logbook>(text)
  var book = Logbook { ..saved, moves: [] }, replay = book.replay()
  for move in saved.moves {
    if replay.play(move) { book.moves.push(move) }
  }

  book
}

fn Replay.play(edit self, move: Move) -> Bool {
  claim every side: Side { spare_nails_of(self, side) == spare_nails_of(old self, side) }

  if move is :order(order) { @give(order) } else { @pull() }
}

fn Replay.give(edit self, order: Order) -> Bool {
  crates = @game.haul(order.ship, order.goal)
  if not @game.give(order) { return false }
  ship = @game.ships[order.ship]
  if order.drives_spare { @entries.push(:spare_nail(@game.round, ship)) }
  if crates > 0 { @entries.push(:haul(@game.round, ship, crates)) }
  true
}

fn Replay.pull(edit self) -> Bool {
  if not @game.is_pull_due() { return false }
  (round, gone) = (@game.round, @game.gone)
  for id, ship in @game.ships {
    if @game.forecast(id) is some(loss) { @entries.push(:strike(Strike { round, ship, loss })) }
  }

  _ = @game.pull()
  if @game.has_salvage and @game.gone > gone { @entries.push(:sweep(round, @game.gone - gone)) }
  true
}
