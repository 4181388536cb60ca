// The shapes in a hull's diagram. The stern is at x = -90, and the bow at x = 100.
import ./hull { Plank, Strake }
import ./shipyard { Design }

const keel_half_width = 6.0
const crate_spacing = 22.0
const points_per_edge = 12

// The planking comes to a point at the bow, and is cut off square at the stern.
fn planking_width(design: Design, x: F64) -> F64 {
  taper = if x > 0.0 { 1.0 } else { 0.625 }
  F64(design.beam) * (1.0 - taper * (x.abs() / 100.0).powi(3))
}

// The y of a point on a strake, where `across` is 0 at its inner edge and 1 at its outer one.
pub fn strake_y(design: Design, strake: Strake, x: F64, across: F64) -> F64 {
  share = (across + if strake.is_outer { 1.0 } else { 0.0 }) / 2.0
  F64(strake.side) * (keel_half_width + share * planking_width(design, x))
}

// The points of a plank's polygon, forward along its inner edge and back along its outer one.
pub fn outline(design: Design, plank: Plank) -> Text {
  (edge(design, plank, 0.0) + edge(design, plank, 1.0).reversed()).join(" ")
}

fn edge(design: Design, plank: Plank, across: F64) -> List<Text> {
  List.filled_by(points_per_edge + 1, step => {
    x = F64(plank.aft) + F64(plank.fore - plank.aft) * F64(step) / F64(points_per_edge)
    "{x.to_fixed(1)},{strake_y(design, plank.strake, x, across).to_fixed(1)}"
  })
}

// Crates stand in a row, clear of the narrow ends of the ship.
pub fn crate_places(design: Design, plank: Plank) -> List<(F64, F64)> {
  middle = F64(max(plank.aft, -70) + min(plank.fore, 70)) / 2.0
  List.filled_by(plank.crates, i => {
    x = middle + (F64(i) - F64(plank.crates - 1) / 2.0) * crate_spacing
    (x, strake_y(design, plank.strake, x, 0.5).round_to(1))
  })
}
