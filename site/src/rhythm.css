svg { display: block; width: 100%; min-height: 6.6rem }
.grid { stroke: var(--border) }
.evidence { fill: var(--gait); opacity: 0.16 }
polyline { fill: none; stroke: var(--muted-foreground); stroke-width: 1.5 }
circle { fill: var(--metal); stroke: #4b2e15; stroke-width: 1.5 }
text { fill: var(--muted-foreground); font-size: 13px; text-anchor: end }

.key { display: flex; flex-wrap: wrap; gap: 0 1rem }

.key span::before {
  content: "";
  display: inline-block;
  width: 0.8em;
  height: 0.8em;
  margin-inline-end: 0.35em;
  border: 1px solid #4b2e15;
  border-radius: 50%;
  background: var(--metal);
}
