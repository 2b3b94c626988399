.look-back {
  display: grid;
  grid-template: ".     strip  .   button" "label slider now button" / auto minmax(0, 1fr) auto auto;
  gap: 0 0.6rem;
  align-items: center;
}

.look-back > :global(.strip) { grid-area: strip }
label { grid-area: label; font-weight: normal }
.place { grid-area: slider; width: 100%; height: 1.6rem; min-height: 0; margin: 0 }
span { grid-area: now }
button { grid-area: button; justify-self: center }

/* On a phone the strip and the slider take the whole width. */
@media (width < 40rem) {
  .look-back { grid-template: "strip strip strip" "slider slider slider" "label button now" / auto 1fr auto }
}
