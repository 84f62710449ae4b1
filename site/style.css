@import "stet/look";

/* The build works out the page's colors from this one. */
@palette { color: #2457a6; gray: warm }

:root {
  --radius: 10px;
  --clash-fill: light-dark(#b3261e, #f2b8b5);
  --clash-ink: light-dark(#fff, #410e0b);
  --hatching: repeating-linear-gradient(135deg, var(--muted) 0 6px, transparent 6px 12px);
}

/* Each day of the cycle has a color, and neighbors are far apart. */
[class*="cycle-"] {
  --day-fill: light-dark(oklch(92% .06 var(--day-hue)), oklch(35% .06 var(--day-hue)));
  --day-ink: light-dark(oklch(37% .1 var(--day-hue)), oklch(90% .07 var(--day-hue)));
}
.cycle-1 { --day-hue: 250 }
.cycle-2 { --day-hue: 150 }
.cycle-3 { --day-hue: 350 }
.cycle-4 { --day-hue: 90 }
.cycle-5 { --day-hue: 305 }
.cycle-6 { --day-hue: 195 }
.cycle-7 { --day-hue: 50 }
.cycle-8 { --day-hue: 275 }
.cycle-9 { --day-hue: 120 }
.cycle-10 { --day-hue: 20 }
.day-badge { display: inline-block; padding: .1em .6em; border-radius: 999px; background: var(--day-fill); color: var(--day-ink); font-weight: 700; white-space: nowrap }

/* Dialogs */
dialog.titled { width: min(32rem, 100vw - 1.5rem) }
dialog.titled hgroup { padding-inline-end: 2rem; overflow-wrap: anywhere }
dialog.titled > .stack { margin-block-end: 0 }
dialog.titled .dismiss { margin: 0; position: absolute; inset-block-start: .75rem; inset-inline-end: .75rem }

/* Signing in */
.entrance { display: grid; gap: 1.25rem; align-content: center; min-height: 100dvh; width: min(26rem, 100%); margin-inline: auto; padding: 1.5rem }
.wordmark { display: flex; gap: .6rem; align-items: center; font-size: 1.6rem; font-weight: 700; color: var(--primary-text) }
.signed-out { visibility: hidden }
.sign-in-again { width: 26rem; border: 0; background: none; box-shadow: none }
.sign-in-again[open] { display: grid; gap: 1rem }
.sign-in-again > .row { order: -1 }
.sign-in-again::backdrop { background: var(--background) }

/* The frame */
.shell nav a { position: relative }
.count { min-width: 1.25rem; margin-inline-start: auto; padding-inline: .3rem; border-radius: 999px; background: var(--clash-fill); color: var(--clash-ink); font-size: .75rem; font-weight: 700; line-height: 1.25rem; text-align: center }
.account-link { display: flex; gap: .6rem; align-items: center; color: inherit; text-decoration: none }

@media (max-width: 48rem) {
  .count { position: absolute; inset-block-start: 0; inset-inline-start: 55% }
}

/* A secretary has eight links, which have to share a phone's width. */
@media (max-width: 25rem) {
  .shell nav:has(> :nth-child(8)) a { font-size: .6rem }
}

/* The timetable. On a narrow screen it scrolls sideways, under the periods. */
.timetable { display: grid; grid-auto-flow: column; grid-template-columns: max-content; grid-auto-columns: minmax(7.5rem, 1fr); gap: 6px; overflow-x: auto; scroll-padding-inline-start: 5.5rem; padding: 0 2px 6px 0 }
.day { display: grid; grid-row: 1 / -1; grid-template-rows: subgrid; grid-template-columns: minmax(0, 1fr) }
.day > h2 { display: grid; gap: .3rem; align-content: start; justify-items: center; padding: .5rem .25rem; border-radius: var(--radius); font-size: 1rem }
.day > h2 small { color: var(--muted-foreground); font-weight: 400 }
.bells { position: sticky; inset-inline-start: 0; z-index: 1; padding-inline-end: .5rem; background: var(--background) }
.bells p { display: grid; align-content: center }
.bells small { color: var(--muted-foreground); font-size: .75rem }

.tile { display: grid; grid-template-columns: minmax(0, 1fr); gap: 1px; align-content: center; width: 100%; height: 100%; min-height: 3.9rem; padding: .45rem .65rem; border: 1px solid var(--border); border-radius: var(--radius); text-align: start; line-height: 1.25; white-space: normal; overflow-wrap: anywhere }
.tile:focus-visible { outline-offset: -2px }
.tile.free { justify-items: center; border-style: dashed; color: var(--muted-foreground) }
.tile.free > span { display: flex; gap: .25rem; align-items: center; font-size: .85rem }
.tile.free:enabled:hover { border-color: var(--primary); color: var(--primary-text) }
.tile.held { background: var(--card); box-shadow: 0 1px 2px #0001 }
.tile.held:hover { border-color: var(--primary) }
.tile.held b { font-weight: 600 }
.tile.held small { color: var(--muted-foreground) }
.tile.mine { border-color: var(--primary); background: color-mix(in oklab, var(--primary) 14%, var(--card)) }
.tile.mine > small { color: var(--primary-text); font-weight: 600 }

.tile.dated { border-color: light-dark(#d9a93c, #8a6a1e); background: light-dark(#fdf3d7, #3a2f12) }
.tile.held.event { border-color: transparent; background: light-dark(#5b3a9e, #4a3480); color: #fff }
.tile.held.event :is(small, .tag) { color: #e6dcfa }
.tile.held.event:hover { border-color: var(--foreground) }
.tile.blank { border-color: transparent; background: color-mix(in oklab, var(--muted) 60%, transparent) }
.tag { display: flex; gap: .25rem; align-items: center; color: var(--muted-foreground); font-size: .75rem }
.tag svg { flex: none; width: 1em; height: 1em }

/* The week */
.week-bar { display: flex; flex-wrap: wrap; gap: .75rem 1.5rem; align-items: end; justify-content: space-between }
.week-picker b { min-width: 7.5rem; text-align: center }
.today > h2 { background: var(--card); box-shadow: inset 0 0 0 1.5px var(--primary) }
.shut .tile.blank { background: var(--hatching) }
.closed-badge { display: flex; gap: .3rem; align-items: center; padding-block: .1em; color: var(--muted-foreground); text-align: center; overflow-wrap: anywhere }
.cell { display: grid; grid-template-rows: 1fr; grid-template-columns: minmax(0, 1fr) }
.cell.over .held { box-shadow: none; filter: saturate(.4); opacity: .75 }
.absent { margin-block-start: 2px; padding: .2rem .65rem; border-radius: 6px; background: var(--muted); color: var(--muted-foreground); font-size: .78rem; text-align: start; white-space: normal; overflow-wrap: anywhere }
.absent.clash { background: var(--clash-fill); color: var(--clash-ink); font-weight: 600 }

/* A phone shows two days, so a row's height mustn't depend on the others. Words that don't fit are cut short, and a tile's dialog has them all. */
@media (max-width: 48rem) {
  .cell { height: 5.25rem; grid-template-rows: minmax(0, 1fr) }
  .cell .tile { min-height: 0; padding: .2rem .5rem; font-size: .9rem }
  .cell .absent { padding: .15rem .5rem; line-height: 1.2 }
  .cell .tile > :is(b, small), .absent > span, .closed-badge > span { display: -webkit-box; -webkit-box-orient: vertical; -webkit-line-clamp: 1; overflow: hidden }
  .cell:not(:has(.absent)) .tile > b, .absent > span { -webkit-line-clamp: 2 }
  .cell:has(.absent) .tile:has(.tag) > small { display: none }
  .cell .tag { white-space: nowrap }
  .closed-badge svg { flex: none }
}

/* Reserving and moving */
.kinds { display: grid; grid-template-columns: 1fr 1fr; width: 100% }
fieldset.periods { display: flex; flex-flow: row wrap; gap: .5rem 1.25rem }
fieldset.periods .warning { overflow-wrap: anywhere }
.cancel { justify-self: start; align-self: start; color: var(--destructive) }
.this-lesson { outline: none; --gap: .6rem; padding: 1rem; border-radius: var(--radius); background: var(--muted) }
.offers { display: flex; flex-wrap: wrap; gap: .5rem; align-items: center }
.offer { display: grid; gap: 0; justify-items: center; align-content: center; align-self: stretch; height: auto; padding: .45rem .9rem; border: 1px solid var(--primary); background: var(--card); color: var(--primary-text); line-height: 1.3 }
.offer:hover { background: color-mix(in oklab, var(--primary) 14%, var(--card)) }
.offer small { font-weight: 400 }
.rename { display: grid; grid-template-columns: 1fr auto; gap: .5rem }
.rename > button { align-self: end }

/* What a closure would do */
.effects { --gap: .6rem; padding: 1rem; border-radius: var(--radius); background: var(--muted) }
.shifts { display: grid; grid-template-columns: repeat(auto-fill, minmax(4.9rem, 1fr)); gap: .5rem .25rem; margin: 0; padding: 0; list-style: none }
.shifts li { display: grid; gap: .15rem; justify-items: center; margin: 0; white-space: nowrap }
.consequences { max-height: 13rem; margin: 0; padding-inline-start: 1.1rem; overflow-y: auto }
.consequences b { font-weight: 600 }
.consequences small { display: block; color: var(--muted-foreground) }
.shifts:empty, .consequences:empty { display: none }

/* Tables */
.latest-change { max-width: none; margin-block: 1.25rem }
.two-lines { display: grid; line-height: 1.3 }
.two-lines b { font-weight: 600 }
.two-lines small { color: var(--muted-foreground) }

/* Settings */
.settings { display: grid; grid-template-columns: repeat(auto-fit, minmax(min(22rem, 100%), 1fr)); gap: 1.25rem; align-items: start; max-width: none }
.settings > :not(.card) { grid-column: 1 / -1 }
.settings label[for] { display: block; margin-block-end: .35rem }
.pair { display: grid; grid-template-columns: repeat(auto-fit, minmax(9.5rem, 1fr)); gap: 1rem }
.settings input, .settings label[for] + * { width: 100% }
.bell { display: grid; grid-template-columns: auto minmax(0, 1fr) auto minmax(0, 1fr); gap: .5rem; align-items: center }
