.request { display: flex; flex-wrap: wrap; gap: 1rem 2rem; border-inline-start: 4px solid var(--side, var(--border)); scroll-margin-top: 5rem }
.about { display: grid; flex: 1 1 14rem; align-content: start; gap: .25rem; overflow-wrap: anywhere }
.about h3 { font-size: 1.1rem }
.about .row { --gap: .35rem; margin-top: .35rem }
.conversation { flex: 5 1 24rem; min-width: 0 }

ol { display: grid; gap: 1rem; margin: 0; padding: 0; list-style: none }
li { display: grid; grid-template-columns: auto minmax(0, 1fr); align-items: start; gap: .65rem; margin: 0; overflow-wrap: anywhere }
.byline { display: flex; flex-wrap: wrap; align-items: baseline; justify-content: space-between; column-gap: 1rem }
.message { width: fit-content; margin-top: .35rem; padding: .55rem .8rem; border-radius: 2px var(--radius) var(--radius); background: var(--side-soft); white-space: pre-wrap }
