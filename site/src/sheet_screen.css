.name { flex: 1 1 auto; overflow-wrap: anywhere }
.months { --gap: 0.25rem }

.ends { display: flex; align-items: end; justify-content: space-between; gap: 0.5rem }
.ends > div { display: grid; gap: 0.25rem }
.ends > div:last-child { text-align: end }
.ends small { color: var(--muted-foreground) }
.driven { margin: 0 0 0.3rem; font-size: clamp(0.8rem, 3vw, 1.15rem); font-weight: 600; text-align: center }

.sheet { display: grid; grid-template-columns: minmax(0, 1fr); gap: 1.25rem; align-items: start }

@media (min-width: 60rem) { .sheet { grid-template-columns: minmax(0, 1fr) 19rem } }
