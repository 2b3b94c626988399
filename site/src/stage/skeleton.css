.wood { fill: var(--birch); stroke: var(--birch-edge); stroke-width: 4; stroke-linejoin: round; stroke-linecap: round }
.far-side { --birch: #c9a56f }
.dowel-edge { fill: none; stroke-width: 20 }
.dowel { fill: none; stroke: var(--birch); stroke-width: 12 }
.grain { fill: none; stroke: #d6b277; stroke-width: 3 }
.teeth { fill: #fffaf0; stroke-width: 3 }
.peg { fill: #b98a52; stroke-width: 3 }
.bead { fill: var(--bead); stroke: #3a220e }
.eye { fill: #2a1a0e }
.glint { fill: #fffaf0; stroke: none }
.dazed { stroke: #2a1a0e; stroke-width: 9 }
.shadow { fill: var(--clay-dark); opacity: 0.16 }
.reach { fill: none; stroke: transparent; stroke-width: 130 }

@media (prefers-reduced-motion: no-preference) {
  .quivering { animation: quiver 0.45s ease-out }
}

@keyframes quiver {
  15% { transform: skewY(7deg) }
  40% { transform: skewY(-4deg) }
  70% { transform: skewY(2deg) }
}
