.look-back { display: grid; grid-template-columns: auto minmax(0, 1fr) auto; gap: 0 0.6rem; align-items: center }
.look-back > :global(.strip) { grid-area: 1 / 2 }
label, input, span { grid-row: 2 }
label { font-weight: normal }
input { width: 100%; min-height: 0; margin: 0 }
