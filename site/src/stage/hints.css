.hints { color: #f8ecd0; pointer-events: none }
.on-clay { color: #33150a }
text { fill: currentColor; font: italic 36px var(--font-heading) }
path { fill: none; stroke: currentColor; stroke-width: 4; stroke-linecap: round; stroke-dasharray: 1 11 }

/* A phone's stage is cropped, which would cut the first label in half. */
@media (width < 40rem) {
  .hints > :nth-child(-n + 2) { display: none }
  text { font-size: 46px }
}
