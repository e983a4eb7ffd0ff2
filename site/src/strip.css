.strip-card { border-radius: 1.25rem }
h2 { margin-inline-end: auto }

.legend { display: flex; flex-wrap: wrap; gap: .25rem 1rem; margin: 0; padding: 0; color: var(--muted-foreground); font-size: .8rem; list-style: none }
.legend li { display: flex; align-items: center; gap: .35rem; margin: 0 }

.strip { display: flex; flex-wrap: wrap; gap: .75rem }
.week { display: grid; grid-auto-flow: column; grid-template-rows: auto 1fr; grid-auto-columns: minmax(0, 1fr); flex: var(--days) 0 calc(var(--days) * 1.6rem); max-width: calc(var(--days) * 3.5rem); gap: .25rem 2px }
.week small { grid-row: 1; color: var(--muted-foreground); white-space: nowrap }

/* A strip that wraps keeps its days alike, and doesn't stretch those on its last line. */
.strip:has(.week:nth-child(8)) .week { flex-grow: 0 }
@media (max-width: 75rem) { .week { flex: 0 0 calc(var(--days) * 1.85rem) } }

.day { display: flex; grid-row: 2; flex-direction: column; align-items: center }

.cell { width: 100%; height: 3.25rem; margin-bottom: .35rem; padding: 0; border-radius: 6px; background: var(--fill); color: var(--on-fill); font-size: .8rem; font-weight: 600; text-align: center }
.cell.kind-both { text-shadow: 0 0 3px #000, 0 0 3px #000 }
.agreed { border: 2px dashed var(--muted-foreground) }
.added { border: 2px dashed var(--client) }
.overdue { border: 2px solid var(--destructive) }
.cell[aria-pressed=true] { z-index: 1; box-shadow: 0 0 0 1px var(--card), 0 0 0 3px var(--foreground) }
.milestone { font-size: .68rem; font-weight: 650; line-height: 1.15; text-align: center; overflow-wrap: normal }

.detail { display: grid; gap: .35rem; padding: .8rem 1rem; border-radius: var(--radius); background: var(--muted) }
.cause { padding-inline-start: .6rem; border-inline-start: 3px solid var(--side); overflow-wrap: anywhere }
