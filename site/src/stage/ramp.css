.plank { fill: #b98a52; stroke: var(--birch-edge); stroke-width: 4 }
.rail { fill: #8f6236 }
.clay { fill: var(--clay) }
.clay-edge { fill: #9c4f2d }
.trestle { fill: none; stroke: #6f4b29; stroke-width: 26 }
.grain { fill: none; stroke: #9d6f3c; stroke-width: 3 }
.grit { stroke: #b2613a; stroke-width: 5; stroke-linecap: round }
.graduations { stroke: #4b2e15; stroke-width: 16; stroke-dasharray: 4 96 }
.start-line { stroke: var(--clay-light); stroke-width: 5; stroke-dasharray: 12 9 }
.lip { fill: var(--clay-light) }
.hollow { fill: var(--clay-dark) }
text { fill: #3a220e; font: 600 30px var(--font-heading) }
.knob { fill: var(--birch); stroke: var(--birch-edge); stroke-width: 5 }
.arrows { fill: none; stroke: var(--birch-edge); stroke-width: 7; stroke-linecap: round; stroke-linejoin: round }
