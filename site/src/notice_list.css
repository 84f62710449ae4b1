.notices { display: grid; gap: .5rem }
.notices:not(:has(article)) { display: none }
.notice { display: grid; grid-template-columns: auto 1fr auto; gap: .75rem; align-items: start; padding: .85rem 1rem; border-radius: var(--radius); background: color-mix(in oklab, var(--primary) 10%, var(--card)) }
.notice > :global(svg) { margin-block-start: .2rem; color: var(--primary-text) }
.notice ul { margin: .2rem 0 0; padding: 0; list-style: none }
