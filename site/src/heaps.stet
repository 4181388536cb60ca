// The heaps of crates that are adrift on the chart, and where they'll drift next.
import ./drift { drifted }
import ./plotting { Position, drift_path, plot_count, plot_spot, swept_to }
import ./sea { Spot }
import ./words { heap_label }

// This is drawn under the ships.
pub view Wake(spot: Spot, crates: Int, will_drift: Bool) {
  <g class="wake" aria-hidden="true">
    if will_drift { <Current spot={spot}/> }
    <g transform={moved_to(plot_spot(spot))}><Pile crates={crates}/></g>
  </g>
}

view Current(spot: Spot) {
  if drifted(spot) is some(next) {
    <path class="current" d={drift_path(spot, next)} marker-end="url(#drift-arrow)"/>
    <circle class="next" r="74" transform={moved_to(plot_spot(next))}/>
  } else {
    (from, to) = (plot_spot(spot), swept_to(spot))
    <line class="current swept" x1={from.x()} y1={from.y()} x2={to.x()} y2={to.y()}/>
    <path class="cross" d="M-24 -24L24 24M24 -24L-24 24" transform={moved_to(to)}/>
  }
}

pub view DriftArrow() {
  <defs>
    <marker id="drift-arrow" orient="auto" markerUnits="userSpaceOnUse">
      <path d="M-22 -26L26 0L-22 26Z"/>
    </marker>
  </defs>
}

// Where the first few crates of a heap float, and how far each is turned.
const floating: List<(Int, Int, Int)> = [(0, -14, 12), (-38, 22, -20), (36, 28, 35)]

pub view Pile(crates: Int) {
  <circle class="slick" r="80"/>
  for i, (x, y, turn) in floating key i {
    if i < crates {
      <path
        class="cargo"
        d="M-20 -20H20V20H-20ZM-20 -20L20 20M20 -20L-20 20"
        transform="translate({x} {y}) rotate({turn})"
      />
    }
  }
}

// This is drawn over the ships and the rings, and to one side, so that neither hides the other.
// Pressing it picks the ring at its spot, if there's one. The keys reach that ring itself.
pub view HeapCount(spot: Spot, crates: Int, will_drift: Bool, has_ring: Bool, on.pick) {
  <g
    class="heap"
    class.ringed={has_ring}
    role="img"
    aria-label={heap_label(spot, crates, will_drift)}
    transform={moved_to(plot_count(spot))}
  >
    <g role="presentation" on.click={if has_ring { on.pick() }}>
      <Tally crates={crates}/>
    </g>
  </g>
}

pub view Tally(crates: Int) {
  <circle class="tally" r="52"/>
  <text class.long={crates > 9}>{crates}</text>
}

fn moved_to(at: Position) -> Text { "translate({at.x()} {at.y()})" }
