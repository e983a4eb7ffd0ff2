#proposals { margin-top: 2rem }
#proposals h2 { font-size: 1.3rem }

.proposal { display: grid; grid-template-columns: minmax(0, 1fr); gap: .75rem; border-radius: 1.25rem; overflow-wrap: anywhere; scroll-margin-top: 5rem }
.proposal :is(h2, h3) { margin: 0 auto 0 0; font-size: 1.1rem }
.proposal form { gap: .6rem }
.waiting { margin-top: .75rem; border-color: var(--side) }

.proposal > p { margin: 0 }
.terms { font-weight: 600 }
.days-off { display: flex; flex-wrap: wrap; max-width: none; gap: .35rem; margin: 0; padding: 0; font-size: .9rem; list-style: none }
.days-off li { margin: 0; padding: .15rem .5rem; border-radius: 6px; background: var(--secondary) }
.step { font-size: .85rem }
.words { width: fit-content; margin-top: .35rem; padding: .55rem .8rem; border-radius: 2px var(--radius) var(--radius); background: var(--side-soft); white-space: pre-wrap }
