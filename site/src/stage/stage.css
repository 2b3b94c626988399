.stage { position: relative; overflow: hidden; border-radius: 14px; background: var(--night) }
svg { display: block; width: 100%; aspect-ratio: 2000 / 960 }

/* A phone has no room for the uphill end of the ramp. */
@media (width < 40rem) {
  svg { aspect-ratio: 3 / 2 }
}
