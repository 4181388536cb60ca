// The lodestone itself, under the brass dome of the sailors' tales. It keeps every nail it draws.

pub view Mountain(nails: Int) {
  <g class="mountain" aria-hidden="true">
    <defs>
      <radialGradient id="aura">
        <stop offset="0.3" stop-color="#ff5d47" stop-opacity="0.8"/>
        <stop offset="1" stop-color="#a43fd0" stop-opacity="0"/>
      </radialGradient>
    </defs>
    <circle r="570" fill="url(#aura)"/>
    <path class="surf" d="M-420 215Q-400 350 -170 385Q0 410 170 385Q400 350 420 215"/>
    <path
      class="rock"
      d="M-395 235L-335 60L-290 25L-245 -140L-175 -70L-120 -205L-80 -225L-52 -330H52L92 -195L135 -165L170 -60L235 -175L300 20L345 70L395 235L300 315L130 360H-120L-305 312Z"
    />
    <path
      class="lit"
      d="M-52 -330L-80 -225L-120 -205L-175 -70L-205 130L-105 10L-62 -120L-8 -190L-14 -330Z"
    />
    <path
      class="lit"
      d="M-245 -140L-290 25L-335 60L-395 235L-285 135L-250 30ZM235 -175L170 -60L140 95L218 -10Z"
    />
    <path
      class="half-lit"
      d="M-8 -190L-62 -120L-105 10L-205 130L-305 312L-120 360L-70 190L15 70L-12 -40Z"
    />
    <path class="half-lit" d="M218 -10L140 95L60 225L130 360L175 215L245 110Z"/>
    <path class="shade" d="M52 -330L92 -195L135 -165L170 -60L140 95L60 225L78 20L42 -130Z"/>
    <path
      class="shade"
      d="M235 -175L300 20L345 70L395 235L300 315L290 150L252 30ZM-245 -140L-175 -70L-205 130L-228 10Z"
    />
    <path
      class="vein"
      d="M-8 -190L-12 -40L15 70L-70 190L-95 280M15 70L60 225M218 -10L245 110L175 215M-250 30L-285 135"
    />
    <Dome/>
    for i in 0..nails { <CaughtNail index={i}/> }
  </g>
}

view Dome() {
  <g class="brass" transform="translate(0 -330)">
    <path d="M-60 0V-12H60V0ZM-56 -58V-68H56V-58Z"/>
    for i in -2..=2 { <rect x={i * 22 - 5} y="-58" width="10" height="46"/> }
    <path d="M-48 -68C-66 -118 -14 -124 0 -156C14 -124 66 -118 48 -68Z"/>
  </g>
}

// The multipliers only scatter the nails over the rock, which is wider toward its foot.
view CaughtNail(index: Int) {
  y = index * 197 % 480 - 190
  x = ((index * 73 + 40) % 200 - 100) * (y + 330) / 200

  <path
    class="caught"
    d="M0 0V-40M-10 -40H10"
    transform="translate({x} {y}) rotate({x / 4 + index * 37 % 50 - 25})"
  />
}
