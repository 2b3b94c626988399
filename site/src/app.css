main {
  display: grid;
  grid-template-columns: minmax(0, 1fr) 21rem;
  gap: 0.9rem;
  max-width: 88rem;
  margin-inline: auto;
  padding: 0.9rem 1.25rem 2rem;
}

main > header {
  grid-column: 1 / -1;
  display: flex;
  flex-wrap: wrap;
  gap: 0 1.25rem;
  align-items: baseline;
}

h1 { font-size: 1.9rem }
header p { color: var(--muted-foreground) }
.theater, .bench { display: grid; gap: 0.75rem; align-content: start; min-width: 0 }
