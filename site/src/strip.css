/* Its ends leave room for the slider's thumb, which then stands under the start of its print. */
.strip { position: relative; contain: size layout; display: flex; height: 1.5rem; margin: 0.4rem 8px 0.1rem; background: var(--border) }
.stretch { flex-basis: 0; min-width: 0; min-height: 0; height: 100%; padding: 0; border: 0; border-radius: 0; background: var(--gait) }
.stretch:hover { filter: brightness(1.15) }
.stretch:focus-visible { z-index: 1 }

.tumble {
  background: repeating-linear-gradient(135deg, var(--gait-deep) 0 5px, #4a0d14 5px 9px);
  box-shadow: 0 0 0 2px var(--sheet), 0 0 0 5px var(--gait);
}

/* A step's notch comes just before the print that ends it. */
.notch, .cursor { position: absolute; left: calc(100% * (var(--print) - 1) / var(--prints)) }
.notch { top: -7px; width: 9px; height: 12px; translate: -50%; background: var(--foreground); clip-path: polygon(0 0, 100% 0, 50% 100%) }

.cursor {
  width: calc(100% / var(--prints));
  height: 100%;
  box-shadow: 0 0 0 1px var(--sheet), 0 0 0 3px var(--foreground);
  pointer-events: none;
}
