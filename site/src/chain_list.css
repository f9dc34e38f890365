.chain { margin: 0; padding: 0; overflow: hidden; border: 1px solid var(--border); border-radius: var(--radius); background: var(--card); list-style: none }
li { display: grid; grid-template-columns: 4.5rem 0.5rem minmax(0, 1fr); margin: 0 }
li + li :is(.body, .readings) { border-top: 1px solid var(--border) }
li + li .rail { margin-top: 1px }
li.gap, li.overlap { background: color-mix(in srgb, var(--paint) 11%, var(--card)) }

.readings {
  display: flex;
  flex-direction: column;
  justify-content: space-between;
  padding: 0.5rem 0.6rem;
  color: var(--muted-foreground);
  font: 0.75rem/1.4 var(--font-digits);
  text-align: end;
}

.body { display: flex; flex-wrap: wrap; align-items: center; gap: 0.4rem 0.75rem; padding: 0.6rem 0.9rem }
.words { flex: 1 1 13rem; min-width: 0; overflow-wrap: anywhere }
.words p { margin: 0 }
.detail { color: var(--muted-foreground); font-size: 0.8125rem }
.mark { display: grid; width: 2rem; place-items: center; color: color-mix(in srgb, var(--paint) 75%, var(--foreground)) }
.actions { display: flex; flex-wrap: wrap; align-items: center; gap: 0.5rem }

@media (max-width: 40rem) { .mark { display: none } }
