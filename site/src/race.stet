// The race that's being sailed, and the moves that the computer and the mountain make in it.
import storage
import ./logbook { Logbook, Move, read_logbook }
import ./opponent { Rank, choose_order }
import ./game { ShipId }

// Each move is given time to be seen before the next one.
const pause_after_order = 1.1s
const pause_after_pull = 2.4s

live saved = storage.slot("logbook", Logbook {}, from_text: read_logbook)
pub live book = @saved.value

live replay = @book.replay()
pub live game = @replay.game
pub live strikes = @replay.strikes
pub live has_just_pulled = @book.moves.last() == Move.pull
pub live fresh_strikes = @strikes.filter(it => @has_just_pulled and it.round == @game.round - 1)
pub live awaits_person = @game.turn() is some(side) and @book.is_person(side)
pub live can_undo = @book.last_persons_order() is not none

// The ship that a person last gave an order to.
pub live last_helmed: ShipId = @book.last_persons_order()?.ship else 0

// If another tab has moved the race on, the change was meant for a position that's gone, and this
// tab only catches up.
pub fn change_as_seen(change: pure fn(edit Logbook)) {
  seen = @book
  @saved.change(it => if it == seen { change(edit it) })
}

pub fn play(move: Move) { change_as_seen(it => it.record(move)) }

pub fn undo() { change_as_seen(it => it.undo()) }

pub fn start(rival: Rank?) { change_as_seen(it => it = Logbook { rival }) }

task move_unaided {
  run while not @awaits_person and not @game.is_over()
  restart on @book

  await sleep(if @has_just_pulled { pause_after_pull } else { pause_after_order })
  if @game.is_pull_due() {
    play(:pull)
  } else if @book.rival is some(rank) {
    order = choose_order(@game, rank, Random.below(1_000_000)) else panic("no ship can sail")
    play(:order(order))
  }
}
