import ./chain { held_timbers }
import ./hull { squared_distance }
import ./sea { Heading, Lane, mountain_from }

expect Design.all.map(design => build(design).crates()) == [3, 5, 7]

test "every plank of a new ship is chained to its keel" {
  for design in Design.all {
    built = build(design)
    expect built.planks.all(it => held_timbers(built.nails)[it.id])
  }
}

test "each heading offers the mountain a different nail, and no first pull costs a crate" {
  for design in Design.all {
    for lane in Lane.all {
      losses = Heading.all.map(it => build(design).pulled_toward(mountain_from(lane, it)))
      expect Set.of(losses.map(loss => loss.nail)).size == 5
      expect losses.all(loss => loss.crates() == 0)
    }
  }
}

test "no two nails are ever equally near the mountain" {
  for design in Design.all {
    nails = build(design).nails
    for lane in Lane.all {
      for heading in Heading.all {
        distances = nails.map(it => squared_distance(it.at, mountain_from(lane, heading)))
        expect Set.of(distances).size == nails.size
      }
    }
  }
}

test "a ship that never turns or shelters loses most of her cargo on the shortest way round" {
  built = build(each(Design.all))
  var worn = copy built
  for _ in 0..4 {
    worn = worn.pulled_toward(mountain_from(:inner, :ahead)).left
  }

  expect worn.crates() * 2 < built.crates()
}
