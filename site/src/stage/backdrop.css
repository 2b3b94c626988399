.stars { stroke: #cfe3d4; stroke-width: 5; stroke-linecap: round; opacity: 0.6 }
.comet { fill: #ffe9b8 }
.comet-tail { fill: #ffe9b8; opacity: 0.3 }
.smoke { fill: #2c5c5e }
.mountains { fill: #22514f }
.forest { fill: #153a3a }
