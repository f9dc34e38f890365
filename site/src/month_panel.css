.checks { display: grid; gap: 0.5rem; margin: 0; padding: 0; list-style: none }
.checks li { display: flex; align-items: center; gap: 0.5rem; margin: 0 }
.end-reading { font-size: 0.8125rem }
p { overflow-wrap: anywhere }
