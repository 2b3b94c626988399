.toolbar { --gap: 0.5rem }
kbd { padding: 0 0.3em; border: 1px solid; background: none; color: inherit; font-size: 0.7rem; opacity: 0.6 }

@media (width < 40rem) {
  kbd { display: none }
  .toolbar > button { flex: auto }
}
