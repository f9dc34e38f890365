.strip { position: relative; height: var(--strip-height, 2.5rem); overflow: hidden; border-radius: 6px; background: var(--muted) }
.strip span { position: absolute; inset-block: 0; box-shadow: -1px 0 var(--card) }

/* Even one missing mile has to show. */
.strip .gap, .strip .overlap { z-index: 1; min-width: 4px }

.legend { display: grid; grid-template-columns: repeat(auto-fit, minmax(6rem, 1fr)); gap: 0.75rem 0.5rem; margin: 0 }
dt { display: flex; align-items: center; gap: 0.4rem; color: var(--muted-foreground); font-size: 0.8125rem; white-space: nowrap }
dd { margin: 0; font-size: 1.4rem; font-weight: 600; font-variant-numeric: tabular-nums }
dd small { display: inline; font-size: 0.8125rem; font-weight: 400 }
.swatch { flex: none; width: 0.75rem; height: 0.75rem; border-radius: 3px }
