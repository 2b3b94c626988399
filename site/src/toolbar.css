.toolbar { --gap: 0.5rem }
.toolbar > button:not(.primary) { border: 1px solid var(--border); background: var(--sheet) }
.toolbar > button:not(.primary, :disabled):hover { border-color: var(--primary) }
kbd { padding: 0 0.3em; border: 1px solid; background: none; color: inherit; font-size: 0.7rem; opacity: 0.6 }
.keys kbd { opacity: 1 }

@media (width < 40rem) {
  kbd, .keys { display: none }
  .toolbar > button:not(.icon) { flex: auto }
  .toolbar > button:nth-child(-n + 2) { flex: 1 0 45% }
}
