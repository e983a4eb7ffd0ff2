.delivery { display: grid; align-content: space-between; gap: .5rem; margin-top: 1rem; border-radius: 1.25rem }
h2 { color: var(--muted-foreground); font-size: 1em; font-weight: 500 }
.date { font-size: clamp(1.4rem, 3vw, 2rem); font-weight: 700; letter-spacing: -.02em; line-height: 1.15 }

dl { display: grid; grid-template-columns: 1fr; gap: .35rem; margin: .25rem 0 0 }
dl > div { display: flex; align-items: baseline; justify-content: space-between; gap: 1rem }
dt { color: var(--muted-foreground) }
dd { margin: 0; white-space: nowrap }
.moved dd { color: var(--client-text); font-weight: 600 }
.total { padding-top: .35rem; border-top: 1px solid var(--border); font-weight: 600 }
.total dt { color: inherit }
