.verdict { position: absolute; inset: 1rem auto auto 1.4rem; max-width: 44%; pointer-events: none }
h2 { color: var(--gait-bright, var(--birch)); font-size: clamp(1.4rem, 3vw, 2.6rem); line-height: 1.15 }
p { color: #dcebe2; font-size: clamp(0.85rem, 1.15vw, 1rem) }

@media (width < 40rem) {
  .verdict { position: static; max-width: none; min-height: 4rem; padding: 0.6rem 0.8rem 0 }
  p { font-size: 0.78rem }
}
