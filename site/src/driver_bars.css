.driver p { display: flex; justify-content: space-between; gap: 0.5rem; margin: 0 0 0.25rem; overflow-wrap: anywhere }
.driver .number { flex: none }
.bar { display: flex; height: 0.5rem; overflow: hidden; border-radius: 4px; background: var(--muted) }
