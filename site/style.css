@import "stet/look";

/* Motorway blue. */
@palette { color: #1d4f9c; gray: cool }

:root { --font-digits: ui-monospace, "SF Mono", Menlo, Consolas, "DejaVu Sans Mono", monospace }

.card.slim { padding-block: 0.25rem }
.slim .list > li { align-items: center; gap: 0.75rem }
.slim .list > li > div > * { white-space: normal; overflow-wrap: anywhere }

@media (max-width: 40rem) {
  .slim .list > li { flex-wrap: wrap }
  .slim .list > li > div { flex: 1 1 80% }
}

.stats { margin-bottom: 1.5rem }

/* Tables of trips and requests never scroll sideways. What people typed wraps, and where the columns
   wouldn't fit, a table is made narrow enough for `in-pane` to turn its rows into cards. */
.listing td.wrap { overflow-wrap: anywhere }
.listing .wrap .status { white-space: normal }

@media screen and (width <= 70rem) {
  .listing { max-width: 37.25rem }
  main:has(.listing.trips) { padding-inline: max(1rem, 50% - 18rem) }
}

@media (width > 70rem) {
  .listing td:is(.words, .name) { white-space: normal }
  .listing td.name { max-width: min(10vw, 11rem); overflow-wrap: break-word }
  .listing td.wrap { min-width: 6rem }
  .listing .row-actions { margin-block: 0.35rem }
}

.row-actions { display: flex; flex-wrap: wrap; align-items: center; justify-content: end; gap: 0.25rem }
.row-actions dialog { text-align: start; white-space: normal }

/* A form can quote a long name. */
dialog :is(h2, p) { overflow-wrap: anywhere }

.pair { display: grid; grid-template-columns: repeat(2, minmax(0, 1fr)); gap: 1rem; align-items: start }

.sign-in { width: 100%; max-width: 24rem; margin-inline: auto }
main > .sign-in { margin-top: 10vh }
.signed-out { visibility: hidden }
.sign-in-again { width: 26rem; border: 0; background: none; box-shadow: none }
.sign-in-again[open] { display: grid; gap: 1rem }
.sign-in-again > .row { order: -1 }
.sign-in-again::backdrop { background: var(--background) }

/* What a stretch of miles was for. Those that need attention are striped, as well as colored. */
.business { --paint: light-dark(#2a62b8, #5b93e6) }
.private { --paint: light-dark(#22a699, #3cc4b4) }
.written-off { --paint: light-dark(#8b95a5, #6b7585) }
.gap { --paint: #f2a60d }
.overlap { --paint: #e0352b }
.paint { background: var(--paint); print-color-adjust: exact }
.paint.gap { background: repeating-linear-gradient(135deg, var(--paint) 0 4px, #fde9b5 4px 8px) }
.paint.overlap { background: repeating-linear-gradient(45deg, var(--paint) 0 4px, #fbc9c5 4px 6px) }
