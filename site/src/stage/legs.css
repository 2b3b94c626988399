.leg { fill: #f8e6bf; stroke: var(--birch-edge); stroke-width: 4; stroke-linejoin: round; stroke-linecap: round }
.leg.left { fill: #c9a56f }
.slot { stroke-width: 6; opacity: 0.55 }
.peg { fill: #b98a52; stroke-width: 3 }
.claws { fill: #fffaf0; stroke-width: 3 }
.metal { fill: var(--metal); stroke: #3a220e }
.shine { stroke: white; stroke-width: 6; opacity: 0.6 }
.screw { fill: #3a220e; stroke: none }

/* The near leg's bones mustn't keep a press from the far leg's weight. */
.leg { pointer-events: none }
