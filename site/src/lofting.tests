import ./chain { Point, Timber, keel }
import ./shipyard { build }
import ./stowage { stowed }

fn touches(design: Design, timber: Timber, point: Point) -> Bool {
  (x, y) = (F64(point.x), F64(point.y))
  if timber == keel { return y.abs() <= keel_half_width }
  plank = build(design).planks.first_where(it => it.id == timber) else return false
  (a, b) = (strake_y(design, plank.strake, x, 0.0), strake_y(design, plank.strake, x, 1.0))
  plank.aft <= point.x <= plank.fore and min(a, b) - 1.0 <= y <= max(a, b) + 1.0
}

test "each nail is drawn on the seam between the two timbers that it joins" {
  design = each(Design.all)
  for nail in build(design).nails {
    expect touches(design, nail.from, nail.at) and touches(design, nail.to, nail.at)
  }
}

test "each crate is drawn on the plank that carries it, even if it was hauled" {
  design = each(Design.all)
  for plank in stowed(build(design), 6).planks {
    places = crate_places(design, plank)
    expect places.size == plank.crates
    for (x, y) in places {
      expect touches(design, plank.id, Point {
        x: i16(x.to_int_clamped()),
        y: i16(y.to_int_clamped()),
      })
    }
  }
}
