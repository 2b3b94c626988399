.grip { cursor: grab; pointer-events: auto }
.held { cursor: grabbing }
.halo { fill: white; fill-opacity: 0; stroke: none; transition: fill-opacity 0.15s }
.grip:hover .halo, .held .halo { fill-opacity: 0.22 }
.disabled { pointer-events: none }
