.car-card { --strip-height: 1.25rem; display: flex; flex-direction: column }

.top { display: flex; align-items: start; justify-content: space-between; gap: 0.75rem }
h2 { margin: 0 0 0.25rem; overflow-wrap: anywhere }
h2 a { color: inherit; text-decoration: none }

.open-months { display: grid; gap: 0.5rem; margin: 0; padding: 0; list-style: none }
.open-months li { display: flex; flex-wrap: wrap; align-items: center; gap: 0.25rem; margin: 0 }
.open-months a { margin-inline-end: auto }

.buttons { margin-top: auto }
