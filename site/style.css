@import "stet/look";

/* Motorway blue. */
@palette { color: #1d4f9c; gray: cool }

:root { --font-digits: ui-monospace, "SF Mono", Menlo, Consolas, "DejaVu Sans Mono", monospace }

.pair { display: grid; grid-template-columns: repeat(2, minmax(0, 1fr)); gap: 1rem; align-items: start }

.sign-in { width: 100%; max-width: 24rem; margin-inline: auto }
main > .sign-in { margin-top: 10vh }
.signed-out { visibility: hidden }
.sign-in-again { width: 26rem; border: 0; background: none; box-shadow: none }
.sign-in-again[open] { display: grid; gap: 1rem }
.sign-in-again > .row { order: -1 }
.sign-in-again::backdrop { background: var(--background) }
