.stage { position: relative; overflow: hidden; border-radius: 14px; background: var(--night) }
svg { display: block; width: 100%; aspect-ratio: 2000 / 960; user-select: none }

/* This outline marks where a part is being eased to. */
svg :global(.target) { fill: none; stroke: white; stroke-width: 4; stroke-dasharray: 9 9; pointer-events: none }

/* A phone has no room for the uphill end of the ramp. */
@media (width < 40rem) {
  svg { aspect-ratio: 3 / 2 }
}

/* The dinosaur stays in sight while the sliders scroll by under it. */
@media (width < 40rem) and (height > 40rem) {
  .stage { position: sticky; top: 0; z-index: 1 }
}
