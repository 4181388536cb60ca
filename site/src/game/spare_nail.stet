// The spare nail, with which a person's fleet can once put back a nail that the mountain drew.
part of game

pub fn Game.has_spare_nail(self, side: Side) -> Bool { @spare_nails.has(side) }

// Whether a ship could drive her side's spare nail, if she were ordered to this goal.
pub fn Game.may_drive_spare(self, id: ShipId, goal: Goal) -> Bool {
  spec timbers = [chain.keel] + @ships[id].hull.planks.map(plank => plank.id)
  claim result
    == (goal != :harbor
      and @has_spare_nail(@ships[id].side)
      and @ships[id].last_drawn is some(nail)
      and timbers.has(nail.from)
      and timbers.has(nail.to))

  goal is :spot(_) and @has_spare_nail(@ships[id].side) and @ships[id].can_be_mended()
}
