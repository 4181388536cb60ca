// The spare nail, with which a person's fleet can once put back a nail that the mountain drew.
part of game

// Why a ship can't drive the spare nail, wherever she's sent.
pub type SpareNailRefusal = none_in_hand | nothing_drawn | plank_fell

pub fn Game.has_spare_nail(self, side: Side) -> Bool { @spare_nails.has(side) }

pub fn Game.spare_nail_refusal(self, id: ShipId) -> SpareNailRefusal? {
  if not @has_spare_nail(@ships[id].side) { return :none_in_hand }
  if @ships[id].last_drawn is none { return :nothing_drawn }
  if @ships[id].can_be_mended() { none } else { :plank_fell }
}

// Whether a ship could drive her side's spare nail, if she were ordered to this goal.
pub fn Game.may_drive_spare(self, id: ShipId, goal: Goal) -> Bool {
  spec timbers = [chain.keel] + @ships[id].hull.planks.map(plank => plank.id)
  claim result
    == (goal != :harbor
      and @has_spare_nail(@ships[id].side)
      and @ships[id].last_drawn is some(nail)
      and timbers.has(nail.from)
      and timbers.has(nail.to))

  goal is :spot(_) and @spare_nail_refusal(id) is none
}

fn Game.drive_spare_nail(edit self, id: ShipId) {
  require @ships[id].can_be_mended()

  side = @ships[id].side
  @ships[id] = @ships[id].mended()
  @spare_nails.retain(it => it != side)
}

spec fn order_obeys_spare_nail(before: Game, order: Order, after: Game) -> Bool {
  (sent, sailed) = (before.ships[order.ship], after.ships[order.ship])

  // No ship gains a nail unless it's paid for with her own side's spare, which is then gone.
  pays_for_nail = sailed.hull.nails == sent.hull.nails
    or (before.has_spare_nail(sent.side)
      and not after.has_spare_nail(sent.side)
      and sailed.hull.nails.size == sent.hull.nails.size + 1)

  // A side keeps its spare nail until it drives it, and never gets another.
  spends_only_that = every side: Side {
    is_used = order.drives_spare and side == sent.side
    after.has_spare_nail(side) == (before.has_spare_nail(side) and not is_used)
  }

  // Only driving the spare nail changes which nail a ship could put back. A haul doesn't.
  remembers_nails = every id, ship in before.ships {
    if order.drives_spare and id == order.ship {
      after.ships[id].last_drawn is none
    } else {
      after.ships[id].last_drawn == ship.last_drawn
        and after.ships[id].can_be_mended() == ship.can_be_mended()
    }
  }

  pays_for_nail and spends_only_that and remembers_nails
}

// A ship remembers the last nail that she lost, and no side gains or loses a spare.
spec fn pull_obeys_spare_nail(before: Game, after: Game) -> Bool {
  after.spare_nails == before.spare_nails and every id, ship in before.ships {
    after.ships[id].last_drawn
      == if before.forecast(id) is some(loss) { some(loss.nail) } else { ship.last_drawn }
  }
}
