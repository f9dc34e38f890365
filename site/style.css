@import "stet/look";

/* Motorway blue. */
@palette { color: #1d4f9c; gray: cool }

:root { --font-digits: ui-monospace, "SF Mono", Menlo, Consolas, "DejaVu Sans Mono", monospace }

.card.slim { padding-block: 0.25rem }
.slim .list > li { align-items: center; gap: 0.75rem }
.slim .list > li > div > * { white-space: normal; overflow-wrap: anywhere }

@media (max-width: 40rem) {
  .slim .list > li { flex-wrap: wrap }
  .slim .list > li > div { flex: 1 1 80% }
}

.stats { margin-bottom: 1.5rem }

/* A `listing` is a table of trips or amendments, which never scrolls sideways. A cell stays on one
   line, unless its column's `cell_class` is one of these:
   - `words` breaks only at spaces. It's for the app's own short phrases.
   - `name` has a widest size, and breaks a word only if that alone is wider.
   - `wrap` is data_table's own, and here breaks anywhere, so its column gives up room first. It's
     for long text, such as a note. */
.listing td.wrap { overflow-wrap: anywhere }
.listing .wrap .status { white-space: normal }

/* Up to this width, the columns wouldn't fit. `in-pane` turns a table's rows into cards when it's
   48rem or narrower, so this holds it to a width well under that. */
@media screen and (width <= 70rem) {
  main { --cards-width: 36rem }

  /* data_table's box reaches 0.625rem beyond its rows on each side. */
  .listing { max-width: calc(var(--cards-width) + 2 * 0.625rem) }

  /* Review and My trips are centered, and the rest of each screen is as wide as its cards. */
  main:has(.listing.trips) { padding-inline: max(1rem, 50% - var(--cards-width) / 2) }
}

@media (width > 70rem) {
  .listing td:is(.words, .name) { white-space: normal }
  .listing td.name { max-width: min(10vw, 11rem); overflow-wrap: break-word }
  .listing td.wrap { min-width: 6rem }
  .listing .row-actions { margin-block: 0.35rem }
}

.row-actions { display: flex; flex-wrap: wrap; align-items: center; justify-content: end; gap: 0.25rem }
.row-actions dialog { text-align: start; white-space: normal }

/* A form can quote a long name. */
dialog :is(h2, p) { overflow-wrap: anywhere }

.pair { display: grid; grid-template-columns: repeat(2, minmax(0, 1fr)); gap: 1rem; align-items: start }

.sign-in { width: 100%; max-width: 24rem; margin-inline: auto }
main > .sign-in { margin-top: 10vh }
.signed-out { visibility: hidden }
.sign-in-again { width: 26rem; border: 0; background: none; box-shadow: none }
.sign-in-again[open] { display: grid; gap: 1rem }
.sign-in-again > .row { order: -1 }
.sign-in-again::backdrop { background: var(--background) }

/* What a stretch of miles was for. Those that need attention are striped, as well as colored. */
.business { --paint: light-dark(#2a62b8, #5b93e6) }
.private { --paint: light-dark(#22a699, #3cc4b4) }
.written-off { --paint: light-dark(#8b95a5, #6b7585) }
.gap { --paint: #f2a60d }
.overlap { --paint: #e0352b }
.paint { background: var(--paint); print-color-adjust: exact }
.paint.gap { background: repeating-linear-gradient(135deg, var(--paint) 0 4px, #fde9b5 4px 8px) }
.paint.overlap { background: repeating-linear-gradient(45deg, var(--paint) 0 4px, #fbc9c5 4px 6px) }
