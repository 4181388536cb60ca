// The race that's being sailed, and the moves that the computer and the mountain make in it.
import storage
import ./logbook { Logbook, Move, read_logbook }
import ./opponent { Rank, choose_order }
import ./game { ShipId }

// Each move is given time to be seen before the next one.
const pause_after_order = 1.1s
const pause_after_pull = 2.4s

// The race of a first visit, and the one that replaces an unreadable save.
const first_race = Logbook { has_salvage: true }

// This is none until a race is begun. If the default were a race, starting one just like it would
// be no change, and would leave an unreadable save in place.
live saved = storage.slot<Logbook?>("logbook", none, from_text: read_save)
pub live book = @saved.value else first_race

// If storage is full, the unreadable text is still there after the next race has begun.
pub live has_lost_save = @saved.is_unreadable and @saved.value is none

live replay = @book.replay()
pub live game = @replay.game
pub live entries = @replay.entries
pub live strikes = @replay.strikes()
pub live has_just_pulled = @book.moves.last() == Move.pull
pub live fresh_strikes = @strikes.filter(it => @has_just_pulled and it.round == @game.round - 1)
pub live awaits_person = @game.turn() is some(side) and @book.is_person(side)
pub live can_undo = @book.last_persons_order() is not none

// The ship that a person last gave an order to.
pub live last_helmed: ShipId = @book.last_persons_order()?.ship else 0

fn read_save(text: Str) -> Logbook?? { some(some(try read_logbook(text))) }

// If another tab has moved the race on, the change was meant for a position that's gone, and this
// tab only catches up.
pub fn change_as_seen(change: pure fn(edit Logbook?)) {
  seen = @book
  @saved.change(it => if (it else first_race) == seen { change(edit it) })
}

pub fn play(move: Move) {
  var next = copy @book
  next.record(move)
  change_as_seen(it => it = copy next)
}

pub fn undo() {
  change_as_seen(it => if edit it is some(begun) { begun.undo() })
}

pub fn start(rival: Rank?, has_salvage: Bool) {
  change_as_seen(it => it = Logbook { rival, has_salvage })
}

task move_unaided {
  run while not @awaits_person and not @game.is_over()
  restart on @book

  await sleep(if @has_just_pulled { pause_after_pull } else { pause_after_order })
  if @game.is_pull_due() {
    play(:pull)
  } else if @book.rival is some(rank) {
    order = choose_order(@game, rank, Random.below(1_000_000)) else panic("no ship can sail")
    play(:order(order))
  }
}
