.notices { display: grid; gap: .5rem }
.notice { display: flex; gap: .75rem; padding: .8rem 1rem; border-radius: var(--radius); background: var(--side-soft, var(--secondary)) }
.notice strong, .notice :global(svg) { color: var(--side-text, inherit) }
.notice :global(svg) { flex: none; width: 1.2rem; height: 1lh }
.notice a { color: inherit; text-decoration: underline }

.coming-stop { display: flex; align-items: baseline; gap: .4rem; color: var(--side-text); font-size: .9rem; font-weight: 600 }
.coming-stop :global(svg) { flex: none; align-self: start; height: 1lh }
.when { display: inline-block }
