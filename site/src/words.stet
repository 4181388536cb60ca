// What the page says about ships and their losses.
import ./account { Account }
import ./drift { drifted }
import ./game { Game, ShipId }
import ./hull { Loss }
import ./logbook { Entry, Logbook, Strike }
import ./sea { Goal, Spot }
import ./ship { Side }

pub fn crates(count: Int) -> Text { count.with_noun("crate", "crates") }

// The worst of a loss, in two or three words.
pub fn toll(loss: Loss) -> Text {
  if loss.crates() > 0 { return crates(loss.crates()) }
  if loss.fallen.is_empty() { "a nail" } else { loss.fallen.size.with_noun("plank", "planks") }
}

pub fn ship_status(game: Game, id: ShipId) -> Text {
  ship = game.ships[id]
  match ship.place {
    :landed => "Landed {ship.hull.crates()}"
    :sunk(_) => "Sunk"
    _ if game.is_over() => "Missed the tide"
    _ if not ship.has_sailed => "Yet to sail"
    else => if game.forecast(id) is some(loss) { "Risks {toll(loss)}" } else { "Sheltered" }
  }
}

pub fn goal_label(game: Game, goal: Goal) -> Text {
  :spot(spot) = goal else return "Land at the harbor"
  shelter = if game.shield(spot) is some(id) { ", behind {game.ships[id].name()}" } else { "" }
  heap = if game.heap(spot) > 0 { ", {crates(game.heap(spot))} adrift" } else { "" }
  "Ray {spot.ray}, {spot.lane.name} lane{shelter}{heap}"
}

// What a ship would haul at a goal that she has yet to be sent to. It's none if there's no heap.
pub fn haul_offer(game: Game, id: ShipId, goal: Goal) -> Text? {
  :spot(spot) = goal else return none
  (heap, hauled) = (game.heap(spot), game.haul(id, goal))
  if heap == 0 { return none }
  if hauled == 0 { return "She has no spare plank for the crates here." }
  share = if hauled < heap { "{hauled} of " } else { "" }
  "She hauls {share}{crates(heap)} aboard."
}

pub fn heap_label(spot: Spot, count: Int, will_drift: Bool) -> Text {
  heap = "{crates(count)} adrift at {place(spot)}"
  if not will_drift { return heap }
  fate = if drifted(spot) is some(next) {
    "drifting next to {place(next)}"
  } else {
    "to be swept away next"
  }

  "{heap}, {fate}"
}

fn place(spot: Spot) -> Text { "ray {spot.ray} {spot.lane.name}" }

// What the end of this round holds for a ship.
pub fn outlook(game: Game, id: ShipId) -> Text {
  ship = game.ships[id]
  if ship.awaits_order() { return "She waits for your turn." }
  if ship.place == :landed {
    return "She makes the harbor, and lands {crates(ship.hull.crates())}."
  }

  spot = ship.spot() else return "She has lost her last nail, and sunk."
  if game.shield(spot) is some(shield) {
    return "She shelters behind {game.ships[shield].name()}, and loses nothing this round."
  }

  loss = ship.loss_in(spot.lane)
  fall = if loss.fallen.is_empty() { "but no plank" } else { "and with it {wreckage(loss)}" }
  fate = if loss.left.nails.is_empty() { " That sinks her." } else { "" }
  if spot.lane == :inner or game.is_pull_due() {
    return "She's first on her ray, and loses the red nail, {fall}.{fate}"
  }

  "Unless a ship ends the round between her and the mountain, she loses the red nail, {fall}.{fate}"
}

pub fn blockade_warning(spots: [Spot]) -> Text? {
  names = spots.map(place).join(", ")
  match spots.size {
    0 => none
    1 => "Only one spot keeps her in time next round, and another ship may take it: {names}."
    count =>
      "Only {count} spots keep her in time next round, and other ships may take them: {names}."
  }
}

fn wreckage(loss: Loss) -> Text {
  if loss.crates() == 0 {
    return loss.fallen.size.with_noun("spare plank", "spare planks")
  }

  "{loss.fallen.size.with_noun("plank", "planks")} and {crates(loss.crates())}"
}

pub fn captain(book: Logbook, side: Side) -> Text {
  rank = book.rival else return if side == :saffron { "First player" } else { "Second player" }
  if side == :saffron { "You" } else { "The {rank.name}" }
}

pub fn prompt(book: Logbook, game: Game) -> Text {
  if game.is_over() { return "The race is over" }
  side = game.turn() else return "The mountain pulls…"
  if book.rival is none { return "{side.label}'s order" }
  if book.is_person(side) { "Your order" } else { "{captain(book, side)} is thinking…" }
}

pub fn log_line(entry: Entry) -> Text {
  match entry {
    :strike(strike) => report(strike)
    :spare_nail(round, ship) => "Round {round}: {ship.name()} drove the spare nail."
    :haul(round, ship, count) => "Round {round}: {ship.name()} hauled {crates(count)} aboard."
    :sweep(round, count) =>
      "Round {round}: {count.with_noun("crate was", "crates were")} swept away."
  }
}

fn report(strike: Strike) -> Text {
  loss = strike.loss
  fall = if loss.fallen.is_empty() { "" } else { ", and with it {wreckage(loss)}" }
  fate = if loss.left.nails.is_empty() { " She sank." } else { "" }
  "Round {strike.round}: {strike.ship.name()} lost a nail{fall}.{fate}"
}

pub fn reckoning(account: Account) -> Text {
  var text = "Sailed with {account.sailed_with}"
  if account.hauled > 0 { text += ", hauled {account.hauled}" }
  if account.lost > 0 { text += ", lost {account.lost} overboard" }
  if account.at_sea > 0 { text += ", {account.at_sea} missed the tide" }
  text + "."
}

pub fn verdict(book: Logbook, game: Game) -> Text {
  winner = game.winner() else return "A draw"
  if book.rival is none { return "{winner.label} wins" }
  if book.is_person(winner) { "You win" } else { "{captain(book, winner)} wins" }
}
