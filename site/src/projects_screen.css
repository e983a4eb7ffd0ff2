.cards { display: grid; grid-template-columns: repeat(auto-fit, minmax(min(26rem, 100%), 1fr)); gap: 1.25rem }

.your-turn { display: grid; gap: .35rem; padding: 1rem; border-radius: 1.25rem; background: var(--side-soft) }
.your-turn h2 { margin: 0 .25rem .35rem; color: var(--side-text) }

.chore { display: flex; flex-wrap: wrap; align-items: baseline; gap: .15rem .75rem; padding: .65rem .9rem; border-radius: var(--radius); background: var(--card); color: inherit; text-decoration: none; overflow-wrap: anywhere }
.chore:hover { box-shadow: 0 0 0 2px var(--side) }
.chore small { margin-inline-start: auto }
