import ./helpers/positions { filled, worn }
import ./shipyard { Design, build }

test "spare planks fill from starboard inner to port outer, and from stern to bow" {
  design = each(Design.all)
  order: List<Int> = match design {
    :sambuk => [5, 6, 4, 1, 3]
    :dhow => [6, 4, 5, 3]
    :baghlah => [6, 7, 8, 10, 1, 3]
  }

  for crates in 0..=7 {
    laden = stowed(build(design), crates)
    expect filled(laden, design) == order[..min(crates, order.size)].sorted()
    expect laden.crates() == build(design).crates() + min(crates, order.size)
  }
}

test "only the spare planks that are still aboard take a crate, and only one each" {
  battered = worn(:sambuk, [:half_in, :half_out, :half_in])
  expect (battered.planks.size, battered.crates()) == (3, 1)
  laden = stowed(battered, 3)
  expect laden.crates() == 3 and stowed(laden, 1) == laden
}
