dl { display: flex; justify-content: space-between; margin: 0 0 0.2rem }
dl > div { display: block }
dl > :last-child { text-align: end }
dt { color: var(--muted-foreground); font-size: 0.8rem; font-weight: normal }
dd { margin: 0; font-weight: 600; text-align: inherit }
.bar { display: flex; height: 0.6rem; overflow: hidden; border-radius: 0.3rem }
.share-hand { background: var(--bead) }
.share-slope { background: #3d8580 }
.share-held { background: #dfbd82 }
.share-lost { background: #8d5a3f }
