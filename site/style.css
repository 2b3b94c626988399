@import "stet/look";

@palette { color: #b4501f; gray: warm }

:root {
  --font-heading: "Iowan Old Style", "Palatino Linotype", Palatino, Georgia, "Liberation Serif", serif;
  --paper: light-dark(#f5ecdc, #1b1815);
  --sheet: light-dark(#fffaf0, #27221d);
  --night: #16393f;
  --birch: #f3dcae;
  --birch-edge: #6b4423;
  --clay: #c9744a;
  --clay-light: #e8a379;
  --clay-dark: #5e2a16;
  --left: #5fc4c0;
  --right: #f2b632;
}

html, body { background: var(--paper) }
h1, h2, h3 { font-family: var(--font-heading) }

/* Whatever belongs to one leg has that leg's color. */
.left { --metal: var(--left) }
.right { --metal: var(--right) }

.panel {
  display: grid;
  gap: 0.6rem;
  align-content: start;
  min-width: 0;
  padding: 0.9rem 1.1rem;
  border: 1px solid var(--border);
  border-radius: 14px;
  background: var(--sheet);
}

.panel h2 { font-size: 1.2rem }
.panel > header { display: flex; flex-wrap: wrap; gap: 0 1rem; align-items: baseline; justify-content: space-between }
.note { color: var(--muted-foreground); font-size: 0.85rem }
