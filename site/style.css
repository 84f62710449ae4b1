@import "stet/look";

/* The build works out the page's colors from this one. */
@palette { color: #2457a6; gray: warm }

:root { --radius: 10px }

/* Signing in */
.entrance { display: grid; gap: 1.25rem; align-content: center; min-height: 100dvh; width: min(26rem, 100%); margin-inline: auto; padding: 1.5rem }
.wordmark { display: flex; gap: .6rem; align-items: center; font-size: 1.6rem; font-weight: 700; color: var(--primary-text) }
.signed-out { visibility: hidden }
.sign-in-again { width: 26rem; border: 0; background: none; box-shadow: none }
.sign-in-again[open] { display: grid; gap: 1rem }
.sign-in-again > .row { order: -1 }
.sign-in-again::backdrop { background: var(--background) }

/* The frame */
.account-link { display: flex; gap: .6rem; align-items: center; color: inherit; text-decoration: none }

/* Settings */
.settings { display: grid; grid-template-columns: repeat(auto-fit, minmax(min(22rem, 100%), 1fr)); gap: 1.25rem; align-items: start; max-width: none }
.settings > :not(.card) { grid-column: 1 / -1 }
.pair { display: grid; grid-template-columns: 1fr 1fr; gap: 1rem }
.bell { display: grid; grid-template-columns: 4.5rem 1fr auto 1fr; gap: .5rem; align-items: center }
