.target { cursor: pointer; outline: none }
.hit-area { fill: transparent }
.target:hover .hit-area { fill: #ffffff1c }
.target:focus-visible .hit-area { stroke: #fff; stroke-width: 8 }

.buoy { fill: #ffffff26; stroke: #fff3d1; stroke-width: 6 }
.buoy.sheltered { fill: #0d6b58; stroke: var(--calm) }
.buoy.home { fill: #96650c; stroke: #ffe08a }
.pip { fill: #fff3d1 }
.sign { fill: none; stroke: #fff; stroke-width: 7; stroke-linecap: round; stroke-linejoin: round }
