// What the page says about ships and their losses.
import ./game { Game, ShipId }
import ./hull { Loss }

pub fn crates(count: Int) -> Text { count.with_noun("crate", "crates") }

// The worst of a loss, in two or three words.
pub fn toll(loss: Loss) -> Text {
  if loss.crates() > 0 { return crates(loss.crates()) }
  if loss.fallen.is_empty() { "a nail" } else { loss.fallen.size.with_noun("plank", "planks") }
}

pub fn ship_status(game: Game, id: ShipId) -> Text {
  ship = game.ships[id]
  match ship.place {
    :landed => "Landed {ship.hull.crates()}"
    :sunk(_) => "Sunk"
    _ if game.is_over() => "Missed the tide"
    _ if not ship.has_sailed => "Yet to sail"
    else => if game.forecast(id) is some(loss) { "Risks {toll(loss)}" } else { "Sheltered" }
  }
}
