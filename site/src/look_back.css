.look-back { display: grid; grid-template-columns: auto minmax(0, 1fr) auto; gap: 0 0.6rem; align-items: center }
label { font-weight: normal }
input { width: 100%; min-height: 0; margin: 0 }
