.clash-cards { display: grid; grid-template-columns: repeat(auto-fit, minmax(min(24rem, 100%), 1fr)); gap: 1rem }
.clash-cards:not(:has(.card)) { display: none }
.clash-card { --gap: .5rem; align-content: start; border-color: var(--destructive) }
.clash-card h2 { display: flex; gap: .5rem; align-items: center; font-size: 1.15rem }
.clash-card h2 :global(svg) { color: var(--destructive) }

.coming-day { display: grid; grid-template-columns: 5.75rem 1fr; gap: .75rem; margin: 0; padding-block: .75rem }
.coming-day + .coming-day { border-block-start: 1px solid var(--border) }
.coming-day h3 { display: grid; gap: .25rem; align-content: start; justify-items: start; margin: 0 }
.coming-day ul { display: grid; gap: .6rem; align-content: start; margin: 0; padding: 0 }
.coming-day li { display: flex; flex-wrap: wrap; gap: .25rem .5rem; align-items: center; justify-content: space-between; margin: 0 }

li a { color: inherit; font-weight: 600; text-decoration: none }
li a:hover { text-decoration: underline }
