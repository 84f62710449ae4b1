.notices { display: grid; gap: .5rem }
.notices:not(:has(.notice)) { display: none }
.notice { display: grid; grid-template-columns: auto 1fr auto; gap: .75rem; align-items: start; padding: .85rem 1rem; border-radius: var(--radius); background: color-mix(in oklab, var(--primary) 10%, var(--card)) }
.notice > :global(svg) { margin-block-start: .2rem; color: var(--primary-text) }
.notice small { white-space: nowrap }
.notice ul { display: grid; gap: .25rem; margin: .2rem 0 0; padding: 0; list-style: none }

@media (max-width: 48rem) {
  .notice { grid-template-columns: auto 1fr }
  .notice > button { grid-column: 2; justify-self: start }
}
