.readings :global(input) { font: 600 1.25rem var(--font-digits) }

/* It keeps its height, so that the fields below don't jump as the readings are typed. */
.fit { display: grid; align-content: center; gap: 0.15rem; min-height: 4rem; padding: 0.5rem 0.75rem; border-radius: var(--radius); background: var(--muted) }
.fit :global(p) { margin: 0 }

.usage { display: flex; flex-flow: row wrap; gap: 0 1rem }
.usage label { min-height: 2.25rem; align-items: center }
