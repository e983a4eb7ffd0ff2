.project { display: grid; grid-template-columns: minmax(0, 1fr); grid-template-rows: 1fr; gap: 1rem; border-radius: 1.25rem; color: inherit; text-decoration: none }
.project:hover { border-color: var(--input) }

.top { display: flex; align-items: baseline; justify-content: space-between; gap: 1rem; overflow-wrap: anywhere }
.top h2 { margin: 0 }
.due { flex: none; text-align: end }
.tally { display: flex; align-items: center; gap: .35rem; min-height: 1.5rem; margin-inline-end: .5rem }

/* The gap is a share of the width, so that a project of several years still fits. */
.mini-strip { display: flex; height: 1.75rem; overflow: hidden; border-radius: 6px }
.mini-strip span { flex: 1; clip-path: inset(0 min(1px, 10%)) }
