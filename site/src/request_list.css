#requests { margin-top: 2rem; scroll-margin-top: 5rem }
#requests h2 { font-size: 1.3rem }

.request { display: flex; flex-wrap: wrap; gap: 1rem 2rem; border-color: var(--side, var(--border)); border-radius: 1.25rem; scroll-margin-top: 5rem }
.request[hidden] { display: none }
.about { display: grid; flex: 1 1 14rem; align-content: start; gap: .25rem; overflow-wrap: anywhere }
.about h3 { font-size: 1.1rem }
.about .row { --gap: .35rem; margin-top: .35rem }
.conversation { flex: 5 1 24rem; min-width: 0 }

.conversation :global(form) { gap: .6rem }
.conversation :global(footer) { margin: 0; padding: 0; border: 0 }

ol { display: grid; max-width: none; gap: 1rem; margin: 0; padding: 0; list-style: none }
li { display: grid; max-width: none; grid-template-columns: auto minmax(0, 1fr); align-items: start; gap: .65rem; margin: 0; overflow-wrap: anywhere }
.by-date { display: grid; width: 2.25rem; height: 2.25rem; place-items: center; border-radius: 50%; background: var(--side-soft); color: var(--side-text) }
.byline { display: flex; flex-wrap: wrap; align-items: baseline; justify-content: space-between; column-gap: 1rem }
.message { width: fit-content; margin-top: .35rem; padding: .55rem .8rem; border-radius: 2px var(--radius) var(--radius); background: var(--side-soft); white-space: pre-wrap }

.file { display: inline-grid; max-width: 100%; margin: .5rem .5rem 0 0; overflow: hidden; border: 1px solid var(--border); border-radius: var(--radius); color: inherit; font-size: .85rem; text-decoration: none; vertical-align: top }
.file:hover { border-color: var(--side) }
.file img { width: 100%; max-width: 16rem; height: 7rem; object-fit: contain; background: var(--muted) }
.file span { display: flex; align-items: center; gap: .35rem; padding: .35rem .6rem }
