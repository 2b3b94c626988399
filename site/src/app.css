main {
  display: grid;
  grid-template-columns: minmax(0, 1fr) 21rem;
  gap: 0.9rem;
  max-width: 88rem;
  margin-inline: auto;
  padding: 0.9rem 1.25rem 2rem;
}

main > header {
  grid-column: 1 / -1;
  display: flex;
  flex-wrap: wrap;
  gap: 0 1.25rem;
  align-items: baseline;
}

h1 { font-size: 1.9rem }
header p { color: var(--muted-foreground) }
.theater, .bench { display: grid; gap: 0.75rem; align-content: start; min-width: 0 }
.theater { grid-template-rows: auto auto 1fr }
.theater > :global(.tracks) { align-content: space-between }

/* In one column, the sliders come straight after the stage. */
@media (width < 62rem) {
  main { grid-template-columns: repeat(auto-fit, minmax(min(20rem, 100%), 1fr)); padding-inline: 0.75rem }
  .theater, .bench { display: contents }
  .theater > :global(*), main :global(.energy) { grid-column: 1 / -1 }
  main :global(:is(.tracks, .energy, .cabinet)) { order: 1 }
}

@media (width < 40rem) {
  main { display: flex; flex-direction: column }
}
