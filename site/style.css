@import "stet/look";

@palette { color: #b4501f; gray: warm }

:root {
  --font-heading: "Iowan Old Style", "Palatino Linotype", Palatino, Georgia, "Liberation Serif", serif;
  --paper: #f5ecdc;
  --sheet: #fffaf0;
  --night: #12333a;
  --birch: #f3dcae;
  --birch-edge: #6b4423;
  --clay: #c9744a;
  --clay-light: #e8a379;
  --clay-dark: #5e2a16;
  --left: #5fc4c0;
  --right: #f2b632;
  --bead: #e2604a;
}

html, body { background: var(--paper) }
h1, h2, h3, p { margin: 0 }
h1, h2, h3 { font-family: var(--font-heading) }

/* Whatever belongs to one leg has that leg's color. */
.left { --metal: var(--left) }
.right { --metal: var(--right) }

.panel {
  display: grid;
  gap: 0.6rem;
  align-content: start;
  min-width: 0;
  padding: 0.9rem 1.1rem;
  border: 1px solid var(--border);
  border-radius: 14px;
  background: var(--sheet);
}

.panel h2 { font-size: 1.2rem }
.panel > header { display: flex; flex-wrap: wrap; gap: 0 1rem; align-items: baseline; justify-content: space-between }
.note { color: var(--muted-foreground); font-size: 0.85rem }

/* Each gait has a color, with a bright version for the stage and for dark mode. */
[data-gait] { --gait: var(--gait-deep); --gait-deep: #8b7d6b; --gait-bright: #e6d7ba }
[data-gait=shuffle] { --gait-deep: #3f72b5; --gait-bright: #9cc4f7 }
[data-gait=waddle] { --gait-deep: #3c7d3a; --gait-bright: #a9de8c }
[data-gait=limp] { --gait-deep: #a85f00; --gait-bright: #ffc266 }
[data-gait=jig] { --gait-deep: #8a45b8; --gait-bright: #dcaefc }
[data-gait=scramble] { --gait-deep: #c72f3c; --gait-bright: #ff9494 }

@media (prefers-color-scheme: dark) {
  :root { --paper: #1b1815; --sheet: #27221d }
  [data-gait] { --gait: var(--gait-bright) }
}
