// The parts of the chart that take no part in the race: the sea, its rim and the town.
import ./plotting { Position, angle_of, degrees_per_ray, rim_radius, shore_radius, wedge }
import ./sea { Lane, ray_count }

pub view Sea() {
  <g aria-hidden="true">
    <defs>
      <radialGradient id="depths">
        <stop offset="0.35" stop-color="#0c2748"/>
        <stop offset="0.7" stop-color="#124b72"/>
        <stop offset="1" stop-color="#17678a"/>
      </radialGradient>
      <pattern id="waves" width="96" height="56" patternUnits="userSpaceOnUse">
        <path class="wave" d="M0 4Q48 44 96 4M-48 32Q0 72 48 32Q96 72 144 32"/>
      </pattern>
    </defs>
    <circle class="rim" r={rim_radius + 74.0}/>
    <circle class="water" r={rim_radius} fill="url(#depths)"/>
    <circle r={rim_radius} fill="url(#waves)"/>
    for lane in Lane.all { <circle class="lane" r={lane.radius}/> }
    for ray in 1..=ray_count { <RayMark ray={ray}/> }
    <path class="lagoon" d={wedge(2.0, shore_radius, rim_radius)}/>
    <text class="rim-text harbor-name" y={rim_radius + 34.0}>"HARBOR"</text>
  </g>
}

view RayMark(ray: Int) {
  angle = angle_of(ray)
  number = Position { angle, radius: rim_radius + 38.0 }

  <line class="ray" y1={shore_radius - 120.0} y2={rim_radius} transform="rotate({angle})"/>
  <text class="rim-text" x={number.x()} y={number.y()}>{ray}</text>
  <path
    class="course-arrow"
    d="M-16 -12L16 0L-16 12L-7 0Z"
    transform="rotate({angle + degrees_per_ray / 2.0}) translate(0 {number.radius})"
  />
}

// The town's brass wall is what keeps the mountain's pull out of the harbor.
pub view Town() {
  <g aria-hidden="true" transform="translate(0 505)">
    <path class="house" d="M-140 0V-52H-92V-34H-52V-66H52V-40H96V-58H138V0Z"/>
    <path class="house" d="M-82 0V-104H-62V0ZM64 0V-120H84V0Z"/>
    <path class="dome" d="M-40 -66C-58 -108 -12 -116 0 -140C12 -116 58 -108 40 -66Z"/>
    <path class="dome" d="M-86 -104L-72 -134L-58 -104ZM60 -120L74 -150L88 -120Z"/>
    <path class="wall" d="M-178 -26Q0 2 178 -26L184 16Q0 62 -184 16Z"/>
    for i in -3..=3 {
      <path
        class="arch"
        d="M-11 10V-6Q0 -24 11 -6V10Z"
        transform="translate({i * 48} {20 - i * i * 2})"
      />
    }
  </g>
}
