.tally { flex: 1; white-space: nowrap }

.slab {
  position: relative;
  overflow: hidden;
  border-radius: 8px;
  background: linear-gradient(#c26c43, #d4855b);
  box-shadow: inset 0 2px 6px #4d221266;
}

svg { display: block; width: 100%; min-height: 4.6rem }
.slab p { position: absolute; inset: 0 22%; align-content: center; color: #33150a; text-align: center }
.lip { fill: var(--clay-light) }
.hollow { fill: var(--clay-dark) }
.crumbs { stroke: var(--clay-dark); stroke-width: 20; stroke-linecap: round }
.measure { stroke: var(--metal); stroke-width: 16 }
.start-line { stroke: var(--clay-light); stroke-width: 10; stroke-dasharray: 30 22 }
text { fill: #33150a; font-size: 66px; font-weight: 600; text-anchor: middle }
