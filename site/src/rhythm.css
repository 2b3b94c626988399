.chart { container-type: inline-size }
svg { display: block; width: 100%; min-height: min(6.6rem, 41cqw) }
.grid { stroke: var(--border) }
.evidence { fill: var(--gait); opacity: 0.16 }
polyline { fill: none; stroke: var(--muted-foreground); stroke-width: 1.5 }
circle { fill: var(--metal); stroke: #4b2e15; stroke-width: 1.5 }
text { fill: var(--muted-foreground); font-size: 13px; text-anchor: end }

/* A narrow chart keeps its height and loses its left side. So the strides close up, until the 20
   that the longest jig is named from fit in what's left. Their dots stay round. */
@container (width < 33rem) {
  .strides { --squeeze: 0.4; scale: var(--squeeze) 1 }
  circle { scale: calc(0.75 / var(--squeeze)) 0.75; transform-box: fill-box; transform-origin: center }
  polyline { stroke-width: 1; vector-effect: non-scaling-stroke }
}

.key { display: flex; flex-wrap: wrap; gap: 0 1rem }

.key span::before {
  content: "";
  display: inline-block;
  width: 0.8em;
  height: 0.8em;
  margin-inline-end: 0.35em;
  border: 1px solid #4b2e15;
  border-radius: 50%;
  background: var(--metal);
}
