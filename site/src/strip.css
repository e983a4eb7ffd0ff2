.strip-card { border-radius: 1.25rem }
h2 { margin-inline-end: auto }

.legend { display: flex; flex-wrap: wrap; gap: .25rem 1rem; margin: 0; padding: 0; color: var(--muted-foreground); font-size: .8rem; list-style: none }
.legend li { display: flex; align-items: center; gap: .35rem; margin: 0 }

.strip { display: flex; flex-wrap: wrap; gap: .75rem }
.week { display: grid; grid-auto-flow: column; grid-template-rows: auto 1fr; grid-auto-columns: 1.7rem; gap: .25rem 2px }
.week small { grid-row: 1; color: var(--muted-foreground); white-space: nowrap }
.day { display: flex; grid-row: 2; flex-direction: column; align-items: center }

.cell { width: 100%; height: 3.25rem; margin-bottom: .35rem; padding: 0; border-radius: 6px; background: var(--fill); color: var(--on-fill); font-size: .8rem; font-weight: 600; text-align: center }
.cell.kind-both { text-shadow: 0 0 3px #000, 0 0 3px #000 }
.cell.added { border: 2px dashed var(--client) }
.cell[aria-pressed=true] { z-index: 1; box-shadow: 0 0 0 1px var(--card), 0 0 0 3px var(--foreground) }
.milestone { font-size: .68rem; font-weight: 650; line-height: 1.15; text-align: center; overflow-wrap: normal }

.detail { display: grid; gap: .35rem; padding: .8rem 1rem; border-radius: var(--radius); background: var(--muted) }
.cause { padding-inline-start: .6rem; border-inline-start: 3px solid var(--side); overflow-wrap: anywhere }
