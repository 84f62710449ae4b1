.year { display: grid; grid-template-columns: 1fr 17rem; gap: 2rem; align-items: start }
.months { display: grid; grid-template-columns: repeat(auto-fill, minmax(min(18rem, 100%), 1fr)); gap: 1.75rem 2rem }
.month h2 { margin-block-end: .5rem }
.month-grid { display: grid; grid-template-columns: repeat(5, minmax(0, 1fr)); gap: 4px }
.month-grid > small { text-align: center; color: var(--muted-foreground) }

/* A month may begin in the middle of a week. */
.weekday-1 { grid-column-start: 1 }
.weekday-2 { grid-column-start: 2 }
.weekday-3 { grid-column-start: 3 }
.weekday-4 { grid-column-start: 4 }
.weekday-5 { grid-column-start: 5 }

.date-tile { display: grid; grid-template-columns: 1fr; gap: 2px; padding: 3px; border: 1px solid var(--border); border-radius: 8px; background: var(--card); text-align: center }
.date-tile:hover { border-color: var(--primary) }
.date-tile[aria-current] { border-color: var(--primary); box-shadow: 0 0 0 1.5px var(--primary); font-weight: 700 }
.date-tile b { padding-block: 1px; border-radius: 5px; background: var(--day-fill); color: var(--day-ink); font-size: .75rem; font-weight: 600 }
.date-tile b.shut { background: none; color: var(--foreground) }
.date-tile:has(.shut) { background: var(--hatching) }
.date-tile.past { color: var(--muted-foreground) }
.date-tile.past b { filter: saturate(.3) }

.closures { --gap: .5rem }

@media (max-width: 1000px) {
  .year { grid-template-columns: 1fr }
}
