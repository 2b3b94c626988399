svg { display: block; width: 100%; margin-top: -0.7rem }
.stale { opacity: 0.35 }
g { fill: var(--gait) }
rect { shape-rendering: crispEdges }
.grid { stroke: var(--border) }
.marker { stroke: var(--muted-foreground); stroke-dasharray: 2 3 }
text { fill: var(--muted-foreground); font-size: 10.5px }

.shortcuts { display: flex; flex-wrap: wrap; gap: 0.35rem }
button { flex: auto; border: 1px solid; border-radius: 1rem; background: none; color: var(--gait); font-weight: 600 }
button:enabled:hover { background: var(--gait); color: var(--sheet) }
