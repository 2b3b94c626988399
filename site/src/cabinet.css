.cabinet { grid-column: 1 / -1 }
ul { display: grid; grid-template-columns: repeat(auto-fit, minmax(9rem, 1fr)); gap: 1.1rem; margin: 0; padding: 0; list-style: none }
li { margin: 0 }
h3 { margin-top: 0.5rem; color: var(--gait); font-size: 1.15rem }

svg, .gap { display: block; width: 100%; aspect-ratio: 1000 / 400; border-radius: 18px 8px 22px 10px }
svg { background: linear-gradient(160deg, #f1ece2, #ddd4c3); box-shadow: 0 3px 0 #b5a992 }
path { fill: var(--gait-deep) }
polyline { fill: none; stroke: #8b7d6b; stroke-width: 9; stroke-linecap: round; stroke-linejoin: round }

.gap {
  align-content: center;
  border: 2px dashed var(--border);
  color: var(--muted-foreground);
  font: italic 1.5rem var(--font-heading);
  text-align: center;
}
